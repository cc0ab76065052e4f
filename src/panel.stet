// Measures a sheet's tables, and draws them one below another.
import markup
import ./geometry { Point }
import ./lettering { Line, Style }
import ./listing { Kind }
import ./page { Panel }
import ./schematic
import ./svg { Color }

const min_table_width = 270
const max_name_width = 190
const indent = 22  // for a row's symbol

pub data Table { heading: Text, unit: Text, color: Color, rows: List<Row> }

// `lines` go on the left, and `amount` on the right, with any note below it.
pub data Row { kind: Kind?, lines: List<Line>, amount: List<Line> }

pub fn Row.new(name: Str, amount: Str, style: Style = :plain) -> Row {
  Row {
    kind: none,
    lines: lettering.wrapped(name, style, max_name_width),
    amount: [Line(amount, style)],
  }
}

pub fn Row.add_note(edit self, note: Str) { @amount.push(Line(note, :detail)) }

pub fn of(tables: [Table]) -> Panel {
  var width = min_table_width
  for shown in tables {
    for row in shown.rows {
      width =
        max(width, indent + lettering.width_of(row.lines) + 12 + lettering.width_of(row.amount))
    }
  }

  var parts = List<Html>(), top = 0
  for shown in tables {
    parts.push(svg.text(Line(shown.heading, :strong), 0, top, shown.color))
    parts.push(svg.text(Line(shown.unit, :detail), width, top + 1, :muted, :end))
    parts.push(
      svg.line(Point { x: 0, y: top + 19 }, Point { x: width, y: top + 19 }, 2, shown.color)
    )
    top += 28
    for row in shown.rows {
      parts.push(row.draw(top, width))
      top += max(lettering.height_of(row.lines), lettering.height_of(row.amount)) + 6
    }

    top += 22
  }

  Panel { content: "<g class='tables'>{parts}</g>", width: width + 48, height: top }
}

fn Row.draw(self, top: Int, width: Int) -> Html {
  var parts = List<Html>()
  if @kind is some(kind) {
    small: Html = "<g transform='scale(0.7)'>{schematic.symbol(kind)}</g>"
    parts.push(svg.placed(small, Point { x: 8, y: top + 13 }, 270))
  }

  "{parts}{cell(@lines, indent, top, :start)}{cell(@amount, width, top, :end)}"
}

fn cell(lines: [Line], x: Int, top: Int, anchor: svg.Anchor) -> Html {
  var parts = List<Html>(), y = top
  for line in lines {
    parts.push(svg.text(line, x, y, if line.style == :detail { :muted } else { :ink }, anchor))
    y += line.style.leading
  }

  "{parts}"
}
