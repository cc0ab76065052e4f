// The list's first row, which says what's in each column.
part of listing

type Column =
  | kind
  | name
  | id
  | on
  | km
  | bank
  | length_km
  | storage_hm3
  | shares_with
  | min_per_km
  | spare_hm3
  | people

const needed_columns: List<Column> = [:kind, :name, :length_km]
const separators: List<csv.Separator> = [',', ';', '\t', '|']

// A heading is a column's if it's that column's name, in any case. Any other is the office's own,
// and has none in `columns`, so its cells are ignored.
type Header { line: Int, separator: csv.Separator, headings: List<Text>, columns: List<Column?> }

fn Header.read(edit reader: csv.Reader, separator: csv.Separator) -> Header {
  headings: List<Text> = if reader.next() { reader.row.map(cell => tidied(cell)) } else { [] }
  columns = headings.map(heading => Column.from_name(heading.lower_ascii()))
  Header { line: reader.line, separator, headings, columns }
}

// These are all the reasons to refuse a list's headings.
fn Header.check(self) {
  // A column with a slip in its heading would be ignored, as one of the office's own.
  for heading in @headings {
    if column_near(heading) is some(meant) and not @columns.has(meant) {
      fail Problem { line: @line, message: "the heading \"{heading}\" has to be {meant}" }
    }
  }

  for column in Column.all {
    count = @columns.count(found => found == column)
    if count > 1 {
      fail Problem { line: 1, message: "two columns are called {column}" }
    }

    if count == 0 and needed_columns.has(column) {
      fail Problem { line: 1, message: "the header has no column called {column}" }
    }
  }
}

// The column that a heading is for, if its slips are overlooked.
fn column_near(heading: Str) -> Column? {
  letters = without_slips(heading)
  Column.all.first_where(column => without_slips(column.name) == letters)
}

fn without_slips(heading: Str) -> Text {
  parts = unicode.split_where(heading, c => {
    c is ' ' | '_' | '-' | '\u{2010}' | '\u{2011}' | '(' | ')' | '[' | ']'
  })

  unicode.lower(parts.join("")).replace("³", "3")
}

// The office's own columns may hold any punctuation, so this takes the first separator that finds
// the needed headings. It overlooks their slips, which are left for `Header.check` to report. If
// none does, that check refuses the list, and the guess only serves to say why.
fn separator_of(text: Str) -> csv.Separator {
  for separator in separators {
    var reader = csv.reader(text, separator)
    header = Header.read(edit reader, separator) catch csv.ParseError(_) { continue }
    meant = header.headings.filter_map(heading => column_near(heading))
    if needed_columns.all(column => meant.has(column)) { return separator }
  }

  csv.guess_separator(text)
}
