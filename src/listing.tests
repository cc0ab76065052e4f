import ./amounts { written }
import ./helpers { flood_header, line_like_row, plain_header }

test "each kind of row is read" {
  listing = parse(
    plain_header + """
      reach,Alder,,,,80,
      reach,Wren Beck,Alder,12.5,left,9,
      reach,Upper Alder,Alder,,head,20,
      dam,Highgate,Alder,40,,,450.25
      town,Ely,Alder,0,,,
      """
  )

  expect listing.reaches.map(reach => reach.outflow)
    == [:outlet, :bank("Alder", 12.5, :left), :head("Alder")]
  expect listing.features[0] == Feature {
    line: 5,
    id: "Highgate",
    name: "Highgate",
    kind: :dam,
    on: "Alder",
    km: 40,
    storage: 450.25,
  }

  expect listing.features[1].kind == :town and listing.features[1].storage == 0
}

test "a spreadsheet's export is read, with its own columns and empty rows" {
  listing =
    parse("\u{feff}ID; Kind ;Name;Owner;Length_km\r\n;;;;\r\nM1;Reach;\" Mill\n Creek\";us;3\r\n")
  expect listing.reaches
    == [Reach { line: 3, id: "M1", has_id: true, name: "Mill Creek", length: 3, outflow: :outlet }]
}

test "two other columns may have one heading" {
  expect complaint("kind,name,Notes,length_km,notes\nreach,A,x,3,y") == "accepted"
}

test "another column's heading may have more commas than the header has semicolons" {
  expect complaint("kind;name;length_km;Use (C, F, H, I, R)\nreach;A;3;H, I") == "accepted"
}

// Quotes a cell only where a spreadsheet would.
fn saved(rows: [List<Text>], separator: Str) -> Text {
  lines = rows.map(row => {
    cells = row.map(cell => {
      needs_quotes = [separator, `"`, "\r", "\n"].any(special => cell.contains(special))
      if needs_quotes { "\"{cell.replace(`"`, `""`)}\"" } else { copy cell }
    })

    cells.join(separator)
  })

  lines.join("\n")
}

data OtherColumn { position: u8, heading: Text, cell: Text, has_break: Bool }

test "other columns make no difference, unless a line in one looks like a row" (
  others: List<OtherColumn>,
) {
  separator = each(",", ";", "\t", "|")
  punctuation = each("", ",", ";", "\t", "|").repeat(30)
  plain = plain_header + "reach,A,,,,9,\nreach,B,A,2,left,3,\ndam,D,B,1,,,4.5"
  var rows = csv.rows(plain, ',')
  for other in others {
    for index, edit row in rows {
      cell = if index == 0 {
        "#{other.heading}{punctuation}"
      } else {
        other.cell + "\n".repeat(Int(other.has_break))
      }

      row.insert(Int(other.position) % (row.size + 1), cell)
    }
  }

  text = saved(rows, separator)
  if line_like_row(text, separator) is some(line) {
    expect complaint(text).starts_with("{line}: this looks like a row, but a quote")
  } else {
    expect without_lines(parse(text)) == without_lines(parse(plain))
  }
}

// A line break in any cell moves the rows after it down.
fn without_lines(listing: Listing) -> Listing {
  Listing {
    reaches: listing.reaches.map(reach => Reach { ..reach, line: 0 }),
    features: listing.features.map(feature => Feature { ..feature, line: 0 }),
  }
}

fn complaint(text: Str) -> Text {
  _ = parse(text) catch problem { return "{problem.line}: {problem.message}" }
  "accepted"
}

test "a mistake is reported with its line" {
  (row, message) = each(
    ("weir,W,A,1,,,", `kind has to be reach, dam, gauge or town, not "weir"`),
    ("town,,A,1,,,", "name is missing"),
    ("town,T,,1,,,", "on is missing"),
    ("dam,D,A,1,,,", "storage_hm3 is missing"),
    ("gauge,G,A,1,,,5", "storage_hm3 has to be blank for a gauge"),
    ("dam,D,A,1,,5,", "length_km has to be blank for a dam"),
    ("dam,D,A,1,,,-5", `can't read storage_hm3 "-5" as 0 or more, with at most 6 decimals`),
    ("town,T,A,1.0001,,,", `can't read km "1.0001" as 0 or more, with at most 3 decimals`),
    ("reach,B,A,1,,5,", "bank is missing"),
    ("reach,B,A,1,east,5,", `bank has to be left, right or head, not "east"`),
    ("reach,B,A,1,head,5,", "km has to be blank for a reach that enters at the head of another"),
    ("reach,B,,1,left,5,", "km has to be blank for a reach that isn't on another"),
    ("reach,A,,,,0,", "length_km has to be more than 0"),
    ("dam,D,A,1,,,1,240", "a row has a different number of cells than the header"),
    ("town,T,A,1", "a row has a different number of cells than the header"),
    ("reach,\"A,,,,1,", "a quote isn't closed"),
  )
  expect complaint(plain_header + row) == "2: {message}"
}

expect complaint("") == "1: the header has no column called kind"
expect complaint("kind;name\nreach;A") == "1: the header has no column called length_km"
expect complaint("kind,name,km,length_km, KM") == "1: two columns are called km"

test "1.240 between semicolons is refused, since it may well mean 1240" {
  expect complaint((plain_header + "dam,D,A,1,,,1.240").replace(",", ";"))
    == `2: storage_hm3 "1.240" is unclear between semicolons, so write 1240 or 1.2400`
}

test "a point that can't mark thousands is read between semicolons" {
  number = each("1240", "1.24", "1.2400", "0.125", "1240.125", "1.2e3")
  text = plain_header + "town,T,A,{number},,,"
  expect parse(text.replace(",", ";")) == parse(text)
}

type Whole = Int where 0 <= it <= 2_000_000
type Thousandths = Int where 0 <= it <= 999

test "a number is read as its spreadsheet meant it, or else refused" (
  whole: Whole,
  fraction: Thousandths?,
) {
  (separator, thousands_mark, decimal_mark) = each(
    (",", "", "."),
    (",", ",", "."),
    ("\t", "", "."),
    (";", "", "."),
    (";", "", ","),
    (";", ".", ","),
    (";", " ", ","),
    (";", "'", "."),
  )
  meant = Km.units(whole * 1000 + (fraction else 0))
  cell = written(meant).split('.').map(part => part.replace(",", thousands_mark)).join(decimal_mark)
  row = each("reach,A,,,,#,", "reach,B,A,#,left,1,", "town,T,A,#,,,", "dam,D,A,1,,,#")
  text = (plain_header + row).replace(",", separator).replace("#", "\"{cell}\"")

  listing = parse(text) catch _ {
    is_plain = cell.parse_digits(10) is not none or (separator != ";" and thousands_mark == "")
    expect not is_plain or complaint(text) == "2: length_km has to be more than 0"
    return
  }

  expect listing == parse(plain_header + row.replace("#", meant.text()))
}

test "a flood's columns are read, and may be blank" {
  listing = parse(
    flood_header + """
      reach,A,,,,9,,,0.001,,
      reach,B,,,,9,,,,,
      dam,D,A,1,,,0,,,6.999999,
      dam,E,A,2,,,5,,,,
      town,T,A,1,,,,,,,01200
      town,U,A,1,,,,,,,0
      town,V,A,1,,,,,,,
      """
  )

  expect listing.reaches.map(reach => reach.pace) == [0.001, none]
  expect listing.features.map(feature => feature.spare) == [6.999999, 0, 0, 0, 0]
  expect listing.features.map(feature => feature.people) == [none, none, 1200, 0, none]
}

test "a bad or misplaced value for a flood is refused, with its line and column" {
  (row, message) = each(
    ("reach,A,,,,9,,,0,,", "min_per_km has to be more than 0"),
    ("reach,A,,,,9,,,-1,,", `can't read min_per_km "-1" as 0 or more, with at most 3 decimals`),
    (
      "reach,A,,,,9,,,1.0001,,",
      `can't read min_per_km "1.0001" as 0 or more, with at most 3 decimals`,
    ),
    ("dam,D,A,1,,,5,,6,,", "min_per_km has to be blank for a dam"),
    ("gauge,G,A,1,,,,,6,,", "min_per_km has to be blank for a gauge"),
    ("town,T,A,1,,,,,6,,", "min_per_km has to be blank for a town"),
    ("dam,D,A,1,,,5,,,-1,", `can't read spare_hm3 "-1" as 0 or more, with at most 6 decimals`),
    ("dam,D,A,1,,,,E,,0,", "spare_hm3 has to be blank for a dam that has a shares_with"),
    ("reach,A,,,,9,,,,1,", "spare_hm3 has to be blank for a reach"),
    ("gauge,G,A,1,,,,,,1,", "spare_hm3 has to be blank for a gauge"),
    ("town,T,A,1,,,,,,1,", "spare_hm3 has to be blank for a town"),
    ("reach,A,,,,9,,,,,1", "people has to be blank for a reach"),
    ("dam,D,A,1,,,5,,,,1", "people has to be blank for a dam"),
    ("gauge,G,A,1,,,,,,,0", "people has to be blank for a gauge"),
    ("town,T,A,1,,,,,,,9223372036854775808", `people "9223372036854775808" is too large`),
  )
  expect complaint(flood_header + row) == "2: {message}"
}

test "each cell that a kind can't use is refused, always in one order" {
  (row, unused) = each(
    ("reach,B,A,1,left,9,5,E,6,7,8", "shares_with storage_hm3 spare_hm3 people"),
    ("dam,D,A,1,left,9,5,,6,7,8", "bank length_km min_per_km people"),
    ("dam,D,A,1,left,9,5,E,6,7,8", "bank length_km min_per_km people storage_hm3 spare_hm3"),
    (
      "gauge,G,A,1,left,9,5,E,6,7,8",
      "bank length_km min_per_km shares_with storage_hm3 spare_hm3 people",
    ),
    ("town,T,A,1,left,9,5,,6,7,8", "bank length_km min_per_km storage_hm3 spare_hm3"),
    ("town,T,A,1,left,9,5,E,6,7,8", "bank length_km min_per_km storage_hm3 spare_hm3 people"),
  )
  var rows = csv.rows(flood_header + row, ',')
  for column in unused.split(' ') {
    expect complaint(saved(rows, ",")).starts_with("2: {column} has to be blank for a {rows[1][0]}")
    position = rows[0].find(column) else panic("the header has that column")
    rows[1][position] = ""
  }

  expect complaint(saved(rows, ",")) == "accepted"
}

test "people are digits only" {
  cell = each("1.200", "1,200", "1 200", "1_200", "12.0", "+5", "-0", "1e3", "many", "١٢")
  expect complaint(flood_header + "town,T,A,1,,,,,,,\"{cell}\"")
    == "2: people has to be digits only, not \"{cell}\""
}

test "a pace or a spare room of 1.240 is unclear between semicolons too" {
  (row, column) =
    each(("reach,A,,,,9,,,1.240,,", "min_per_km"), ("dam,D,A,1,,,5,,,1.240,", "spare_hm3"))
  expect complaint((flood_header + row).replace(",", ";"))
    == "2: {column} \"1.240\" is unclear between semicolons, so write 1240 or 1.2400"
}

// This has a value in every column.
const full_list = """
  kind,name,id,on,km,bank,length_km,storage_hm3,shares_with,min_per_km,spare_hm3,people
  reach,A,A1,,,,9,,,2,,
  reach,B,,A1,2,left,3,,,,,
  dam,D,,B,1,,,4,,,7,
  dam,E,,B,2,,,,D,,,
  town,T,,A1,1,,,,,,,50
  """

type Slip = capital(at: u8) | mark(at: u8, which: u8) | no_underscores | raised_three

const marks: List<Text> = [
  " ",
  "\u{a0}",
  "\n",
  "_",
  "-",
  "\u{2010}",
  "\u{2011}",
  "(",
  ")",
  "[",
  "]",
]

fn mistyped(column: Column, slips: [Slip]) -> Text {
  var letters = column.name.char_list().map(c => "{c}")
  for slip in slips {
    match slip {
      :capital(at) => {
        position = Int(at) % letters.size
        letters[position] = letters[position].upper_ascii()
      }
      :mark(at, which) =>
        letters.insert(Int(at) % (letters.size + 1), marks[Int(which) % marks.size])
      :no_underscores => letters.retain(letter => letter != "_")
      :raised_three => letters = letters.map(letter => letter.replace("3", "³"))
    }
  }

  letters.join("")
}

fn add_column(edit rows: List<List<Text>>, position: Int, heading: Str) {
  for index, edit row in rows {
    row.insert(position, if index == 0 { heading } else { "x" })
  }
}

test "a column with slips in its heading is read or refused, and never dropped" (
  column: Column,
  slips: List<Slip>,
) {
  heading = mistyped(column, slips)
  var rows = csv.rows(full_list, ',')
  rows[0][Int(column)] = heading

  // This makes the separator hard to guess.
  for edit row in rows { row.push("a,b;c|d".repeat(20)) }

  text = saved(rows, each(",", ";", "\t", "|"))
  if tidied(heading).lower_ascii() == column.name {
    expect without_lines(parse(text)) == without_lines(parse(full_list))
  } else {
    expect complaint(text) == "1: the heading \"{tidied(heading)}\" has to be {column}"
  }
}

test "a near heading is the office's own if the list has the right one too" (
  column: Column,
  slips: List<Slip>,
) {
  var rows = csv.rows(full_list, ',')
  add_column(edit rows, each(0, rows[0].size), "({mistyped(column, slips).replace("\n", " ")})")
  expect parse(saved(rows, ",")) == parse(full_list)
}

test "a heading that's off in any other way is the office's own" (
  column: Column,
  slips: List<Slip>,
) {
  plain = "kind,name,length_km\nreach,A,9"
  var rows = csv.rows(plain, ',')
  add_column(edit rows, 3, mistyped(column, slips) + each("²", "³", "2", "s", ".", "?", "/", "}"))
  expect without_lines(parse(saved(rows, ","))) == without_lines(parse(plain))
}

expect complaint("\n\nkind,name,Length (km)") == `3: the heading "Length (km)" has to be length_km`

// Which of the office's two columns has a ditto mark.
type Ditto = first | second

test "ditto marks never lose a row, wherever they are" (dittos: [Ditto?; 5], at: [u8; 2]) {
  var rows = csv.rows(full_list, ',')
  for index, edit row in rows {
    for column in Ditto.all {
      is_ditto = index > 0 and dittos[index - 1] == column
      row.insert(Int(at[Int(column)]) % (row.size + 1), if is_ditto { `"` } else { "" })
    }
  }

  separator = each(",", ";", "\t", "|")
  text = rows.map(row => row.join(separator)).join(each("\n", "\r\n"))
  if text.contains(`"`) {
    expect complaint(text).contains("quote")
  } else {
    expect parse(text) == parse(full_list)
  }
}

fn swallowed(line: Int, first_line: Int) -> Text {
  "{line}: this looks like a row, but a quote joins it to line {first_line}. "
    + "Replace any ditto marks, or put the cell on one line"
}

test "a line inside a cell is refused just if it has enough cells, and a kind under kind" {
  separator = each(",", ";", "\t", "|")
  (line, is_row) = each(
    ("B,reach,1,x", true),
    ("B,dam,,", true),
    (", Gauge\u{a0},,,,,", true),
    (`""B"",TOWN,"",`, true),
    ("B,town,1", false),
    ("town,B,1,x", false),
    ("B,towns,1,x", false),
    (`""B,C"",town,1,x`, false),
    ("", false),
  )
  text = "name,kind,length_km,notes\n\nA,reach,9,\"first\n\n{line}\nlast\"\n"
    .replace(",", separator)
    .replace("\n", each("\n", "\r\n"))
  expect complaint(text) == if is_row { swallowed(5, 3) } else { "accepted" }
}

test "the header can't swallow a row either" {
  expect complaint("kind,name,length_km,\"\nreach,A,9,\"\nreach,B,9,") == swallowed(2, 1)
}

test "a first cell of several lines can't be told from ditto marks" {
  expect complaint("name,kind,length_km\n\"Mill\nCreek\",reach,3") == swallowed(3, 2)
}

test "a name is refused if its second line looks like a row" {
  expect complaint(plain_header + "dam,\"D\nreach,1\",A,0,,,1") == swallowed(3, 2)
}
