// Puts a schematic on a page, under a title and a key.
import markup
import ./geometry { Point }
import ./lettering { Line }
import ./listing { Kind, written }
import ./schematic { Schematic }
import ./svg

const margin = 32
const body_top = 156

pub fn basin_page(schematic: Schematic) -> Text {
  features = schematic.basin.features
  counts = Kind.all.reversed().map(kind => {
    features.count(feature => feature.kind == kind).with_noun(kind.name, "{kind.name}s")
  })

  storage = written(features.sum(feature => feature.storage))
  title = Line("{schematic.basin.reach_at(0).name} basin", :title)
  subtitle = Line("{counts.join(" · ")} · {storage} hm³ of storage", :plain)
  notes = footnotes(schematic)
  (key, key_width) = key_row()

  bounds = schematic.layout.bounds
  width = max(max(bounds.width(), key_width), lettering.width_of(notes + [title, subtitle]))
  origin = Point {
    x: margin + (width - bounds.width()) / 2 - bounds.left,
    y: body_top - bounds.top,
  }

  var parts: List<Html> = [
    svg.text(title, margin, margin, :ink),
    svg.text(subtitle, margin, margin + 32, :muted),
    svg.placed(key, Point { x: margin, y: margin + 76 }),
    rule(body_top - 26, width),
    svg.placed(schematic.draw(), origin),
    svg.text(Line("outlet", :detail), origin.x, origin.y + 8, :muted, :middle),
    rule(origin.y + 36, width),
  ]

  var top = origin.y + 46
  for note in notes {
    parts.push(svg.text(note, margin, top, :muted))
    top += note.style.leading
  }

  svg.document(title.text, width + 2 * margin, top + margin, parts)
}

fn rule(y: Int, width: Int) -> Html {
  svg.line(Point { x: margin, y }, Point { x: margin + width, y }, 1, :rule)
}

// Returns the key, centered on the x axis, and its width.
fn key_row() -> (Html, Int) {
  var parts = List<Html>(), x = 0
  for kind in Kind.all.reversed() {
    meaning =
      Line(if kind == :dam { "dam, with its reservoir upstream" } else { kind.name }, :plain)
    parts.push(svg.placed(schematic.symbol(kind), Point { x: x + 11, y: 0 }, 270))
    parts.push(svg.text(meaning, x + 28, -7, :ink))
    x += meaning.width + 48
  }

  ("{parts}", x)
}

fn footnotes(schematic: Schematic) -> List<Line> {
  var notes: List<Text> = [
    "Not to scale. Banks are as seen facing downstream, and the larger arm of each confluence runs straight.",
    "Each km is measured up from the downstream end of its own reach. 1 hm³ is a million cubic metres.",
  ]

  omitted = schematic.omitted_reach_count()
  if omitted > 0 {
    notes.push(
      "Left out, with nothing listed on or above: {omitted.with_noun("reach", "reaches")}."
    )
  }

  notes.map(note => Line(note, :detail))
}
