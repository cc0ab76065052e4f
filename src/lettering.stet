// Measures text. The widths are close to Arial's, and each line is drawn at exactly its measured
// width, so that it stays in its own room whatever font the reader has.
import unicode
import unicode/wrapping

// `spread` is a percentage of the regular width, for bold type.
pub table Style | size: Int | leading: Int | spread: Int {
  title         | 22        | 30           | 107
  strong        | 12        | 15           | 107
  plain         | 12        | 15           | 100
  river         | 12        | 15           | 100
  detail        | 10        | 13           | 100
}

pub data Line { text: Text, style: Style, width: Int }

pub fn Line.new(text: Str, style: Style) -> Line {
  Line { text, style, width: measure(text, style) }
}

// Breaks `text` at its spaces. A word that's wider than `max_width` has a line to itself.
pub fn wrapped(text: Str, style: Style, max_width: Int) -> List<Line> {
  rows = wrapping.at_spaces(text, F64(max_width), word => F64(measure(word, style)))
  rows.map(row => Line(row, style))
}

pub fn width_of(lines: [Line]) -> Int { lines.map(line => line.width).max() else 0 }

pub fn height_of(lines: [Line]) -> Int { lines.sum(line => line.style.leading) }

fn measure(text: Str, style: Style) -> Int {
  // Decomposing gives an accented letter the width of its base.
  thousandths = unicode.nfd(text).char_list().sum(c => advance(c))
  (thousandths * style.size * style.spread).ceil_div(100_000)
}

// In thousandths of the font's size.
fn advance(c: Char) -> Int {
  match c {
    'i' | 'j' | 'l' | '\'' | '’' => 222
    'f' | 't' | 'I' | ' ' | '.' | ',' | ':' | ';' | '/' | '!' | '[' | ']' => 278
    'r' | '(' | ')' | '-' | '"' | '·' | '³' => 333
    'c' | 'k' | 's' | 'v' | 'x' | 'y' | 'z' | 'J' => 500
    'F' | 'T' | 'Z' => 611
    'A' | 'B' | 'E' | 'K' | 'P' | 'S' | 'V' | 'X' | 'Y' | '&' => 667
    'w' | 'C' | 'D' | 'H' | 'N' | 'R' | 'U' => 722
    'G' | 'O' | 'Q' => 778
    'm' | 'M' => 833
    'W' | '@' | '%' | '—' => 944
    else => 556 * unicode.char_width(c)
  }
}

expect measure("Alder", :plain) == 29
expect measure("Rhône", :plain) == measure("Rhone", :plain)
expect measure("長江", :plain) == 27
expect wrapped("Upper Wren Beck", :plain, 70).map(line => copy line.text) == ["Upper Wren", "Beck"]
