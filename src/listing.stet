// Reads the office's list, a CSV file with a row for each reach, dam, gauge and town. This checks
// each row by itself. How the rows fit together is checked in checks.stet.
import csv
import unicode
import ./amounts { Km, Pace, Storage }

part header

// As seen facing downstream.
pub type Bank = left | right

pub fn Bank.opposite(self) -> Bank {
  if self == :left { :right } else { :left }
}

// Features at the same km lie in this order, going upstream.
pub type Kind = town | gauge | dam

// Where a reach's water goes: out of the basin, into the side of a reach, or into its top end.
pub type Outflow = outlet | bank(on: Text, km: Km, bank: Bank) | head(on: Text)

// A row's id is its name, unless it gives another.
pub data Reach {
  line: Int,
  id: Text,
  has_id: Bool,  // whether its id cell is filled in, even if that only repeats its name
  name: Text,
  length: Km,
  outflow: Outflow,
  pace: Pace? = none,
}
  where length > 0 and if outflow is :bank(_, km, _) { km >= 0 },
    if pace is some(given) { given > 0 },
    has_id or id == name

// `km` is measured up from the downstream end of the reach that it's `on`.
pub data Feature {
  line: Int,
  id: Text,
  name: Text,
  kind: Kind,
  on: Text,
  km: Km,
  storage: Storage,
  shares_with: Text? = none,  // the id of the row that has this dam's storage or this town's people
  spare: Storage = 0,         // how much more a dam's reservoir can take
  people: Int? = none,
}
  where km >= 0 and if kind == :dam and shares_with is none { storage >= 0 } else { storage == 0 },
    kind != :gauge or shares_with is none,
    people is none or (kind == :town and shares_with is none)

pub fn Feature.full_name(self) -> Text {
  if @id == @name { @name } else { "{@name} ({@id})" }
}

// Whether it's a row for another part of a town, whose own row has the people.
pub fn Feature.is_further_riverfront(self) -> Bool { @kind == :town and @shares_with is not none }

pub data Listing { reaches: List<Reach> = [], features: List<Feature> = [] }

// A mistake in the list.
pub data Problem { line: Int, message: Text }

pub fn parse(text: Str) -> Listing {
  read_rows(text) catch csv.ParseError(e) {
    fail Problem { line: e.line, message: "{e.kind.message()}" }
  }
}

fn read_rows(text: Str) -> Listing {
  separator = separator_of(text)
  lines = text.lines()
  var reader = csv.reader(text, separator), listing = Listing {}
  header = Header.read(edit reader, separator)
  check_hides_no_row(reader, header, lines)
  header.check()

  while reader.next() {
    check_hides_no_row(reader, header, lines)
    Row { header, line: reader.line, cells: reader.row }.add_to(edit listing)
  }

  listing
}

// Two ditto marks make one quoted cell of all that's between them. This checks the row or the
// header that `reader` has just read. `lines` are the whole file's.
fn check_hides_no_row(reader: csv.Reader, header: Header, lines: [Str]) {
  breaks = reader.row.sum(cell => cell.count("\n"))
  for line in reader.line + 1..=reader.line + breaks {
    cells = lines[line - 1].split(header.separator).map(cell => copy cell)
    inner = Row { header, line, cells }
    if inner.looks_like_row() {
      fail inner.problem(
        "this looks like a row, but a quote joins it to line {reader.line}. "
          + "Replace any ditto marks, or put the cell on one line"
      )
    }
  }
}

// The words under `kind`, and which of the `special_columns` each may use.
table RowKind | feature: Kind? | columns: List<Column> {
  reach       | none           | [:bank, :length_km, :min_per_km]
  dam         | :dam           | [:shares_with, :storage_hm3, :spare_hm3]
  gauge       | :gauge         | []
  town        | :town          | [:shares_with, :people]
}

// Any kind may use the other columns. Of several wrong cells, the first here is reported.
const special_columns: List<Column> = [
  :bank,
  :length_km,
  :min_per_km,
  :shares_with,
  :storage_hm3,
  :spare_hm3,
  :people,
]

// A row with a `shares_with` leaves these to the row that it names.
const shared_columns: List<Column> = [:storage_hm3, :spare_hm3, :people]

type Row { header: read Header, line: Int, cells: [Text] }

fn Row.looks_like_row(self) -> Bool {
  @cells.size >= @header.columns.size and RowKind.from_name(@cell(:kind).lower_ascii()) is not none
}

fn Row.kind(self) -> RowKind {
  word = @required(:kind).lower_ascii()
  RowKind.from_name(word)
    else fail @problem("kind has to be reach, dam, gauge or town, not \"{word}\"")
}

fn Row.add_to(self, edit listing: Listing) {
  if @cells.size != @header.columns.size {
    fail @problem("a row has a different number of cells than the header")
  }

  if @cells.all(cell => cell.is_blank()) { return }

  kind = @kind()
  name = @required(:name)
  subject = "a {kind.name}"
  for column in special_columns {
    if not kind.columns.has(column) { @refuse(column, subject) }
  }

  match kind.feature {
    none => listing.reaches.push(@reach(name))
    some(feature) => listing.features.push(@feature(feature, name))
  }
}

fn Row.reach(self, take name: Text) -> Reach {
  length = @above_zero<Km>(:length_km)
  pace: Pace? = if @is_blank(:min_per_km) { none } else { @above_zero<Pace>(:min_per_km) }

  Reach {
    line: @line,
    id: @id(name),
    has_id: not @is_blank(:id),
    name,
    length,
    outflow: @outflow(),
    pace,
  }
}

fn Row.outflow(self) -> Outflow {
  on = @cell(:on)
  if on.is_empty() {
    for column in [Column.km, :bank] { @refuse(column, "a reach that isn't on another") }
    return :outlet
  }

  word = @required(:bank).lower_ascii()
  if word == "head" {
    @refuse(:km, "a reach that enters at the head of another")
    return :head(on)
  }

  bank =
    Bank.from_name(word) else fail @problem("bank has to be left, right or head, not \"{word}\"")
  :bank(on, @km(:km), bank)
}

fn Row.feature(self, kind: Kind, take name: Text) -> Feature {
  is_sharing = not @is_blank(:shares_with)
  if is_sharing {
    for column in shared_columns { @refuse(column, "a {kind.name} that has a shares_with") }
  }

  Feature {
    line: @line,
    id: @id(name),
    name,
    kind,
    on: @required(:on),
    km: @km(:km),
    storage: if kind == :dam and not is_sharing { @amount<Storage>(:storage_hm3) } else { 0 },
    shares_with: if is_sharing { @cell(:shares_with) } else { none },
    spare: if @is_blank(:spare_hm3) { 0 } else { @amount<Storage>(:spare_hm3) },
    people: if @is_blank(:people) { none } else { @count(:people) },
  }
}

// A column that's left out is blank.
fn Row.cell(self, column: Column) -> Text {
  position = @header.columns.find(column) else return ""
  tidied(@cells[position])
}

fn Row.is_blank(self, column: Column) -> Bool { @cell(column).is_empty() }

// Line breaks and runs of spaces of any kind become one plain space.
pub fn tidied(text: Str) -> Text { unicode.words(text).join(" ") }

fn Row.id(self, name: Str) -> Text {
  if @is_blank(:id) { name } else { @cell(:id) }
}

fn Row.required(self, column: Column) -> Text {
  cell = @cell(column)
  if cell.is_empty() { fail @problem("{column} is missing") }
  cell
}

// A cell that would be ignored is likely to be in the wrong column, or on the wrong row.
fn Row.refuse(self, column: Column, subject: Str) {
  if not @is_blank(column) { fail @problem("{column} has to be blank for {subject}") }
}

fn Row.km(self, column: Column) -> Km { @amount<Km>(column) }

fn Row.amount<D: Decimal>(self, column: Column) -> D {
  cell = @required(column)
  if @header.separator == ';' and may_mark_thousands(cell) {
    fail @problem(
      "{column} \"{cell}\" is unclear between semicolons, so write {cell.replace(".", "")} or {cell}0"
    )
  }

  if D.read(cell) is some(amount) and amount.units >= 0 { return amount }
  fail @problem("can't read {column} \"{cell}\" as 0 or more, with at most {D.places} decimals")
}

fn Row.above_zero<D: Decimal>(self, column: Column) -> D {
  amount = @amount<D>(column)
  if amount.units == 0 { fail @problem("{column} has to be more than 0") }
  amount
}

fn Row.count(self, column: Column) -> Int {
  cell = @required(column)
  if not cell.bytes.all(byte => byte.is_digit()) {
    fail @problem("{column} has to be digits only, not \"{cell}\"")
  }

  cell.to_int() else fail @problem("{column} \"{cell}\" is too large")
}

// Most spreadsheets that save with semicolons write 1240 as 1.240, but some write 1.24 that way.
fn may_mark_thousands(number: Str) -> Bool {
  (before, some(after)) = number.cut('.') else return false
  before.to_int() is some(1..=999) and after.size == 3 and after.parse_digits(10) is not none
}

fn Row.problem(self, take message: Text) -> Problem { Problem { line: @line, message } }
