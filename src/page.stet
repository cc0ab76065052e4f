// Puts a schematic on a page, under a title and a key.
import markup
import ./amounts { written }
import ./geometry { Point, Rect }
import ./lettering { Line }
import ./listing { Kind }
import ./schematic { Schematic, Tone }
import ./svg

const margin = 32
const body_top = 156

pub data Page {
  title: Text,
  subtitle: Text,
  tones: List<Tone>,
  chosen: Int? = none,
  panel: Panel = Panel { content: "", width: 0, height: 0 },
  notes: List<Text> = [],  // these follow the footnotes that every page has
}

// This goes to the left of the schematic.
pub data Panel { content: Html, width: Int, height: Int }

pub fn basin_page(schematic: Schematic) -> Text {
  features = schematic.basin.features

  // A dam that shares is another dam, but a further riverfront is the same town.
  counts = Kind.all.reversed().map(kind => {
    count = features.count(row => row.kind == kind and not row.is_further_riverfront())
    count.with_noun(kind.name, "{kind.name}s")
  })

  storage = written(features.sum(feature => feature.storage))
  Page {
    title: "{schematic.basin.outlet_reach().name} basin",
    subtitle: "{counts.join(" · ")} · {storage} hm³ of storage",
    tones: List.filled(schematic.basin.places.size, Tone.ordinary),
  }.draw(schematic)
}

pub fn Page.draw(self, schematic: Schematic) -> Text {
  (title, subtitle) = (Line(@title, :title), Line(@subtitle, :plain))
  notes = (footnotes(schematic) + @notes).map(note => Line(note, :detail))
  (key, key_width) = key_row(has_tones: @chosen is not none)

  Body { origin, width, bottom } = @body(
    schematic.layout.bounds,
    min_width: max(key_width, lettering.width_of(notes + [title, subtitle])),
  )

  var parts: List<Html> = [
    svg.text(title, margin, margin, :ink),
    svg.text(subtitle, margin, margin + 32, :muted),
    svg.placed(key, Point { x: margin, y: margin + 76 }),
    rule(body_top - 26, width),
    svg.placed(@panel.content, Point { x: margin, y: body_top }),
    svg.placed(schematic.draw(@tones, @chosen), origin),
    svg.text(Line("outlet", :detail), origin.x, origin.y + 8, :muted, :middle),
    rule(bottom, width),
  ]

  var top = bottom + 10
  for note in notes {
    parts.push(svg.text(note, margin, top, :muted))
    top += note.style.leading
  }

  svg.document(@title, width + 2 * margin, top + margin, parts)
}

// The part of a page between its two rules. The drawing's outlet is at `origin`.
data Body { origin: Point, width: Int, bottom: Int }

fn Page.body(self, bounds: Rect, min_width: Int) -> Body {
  // The drawing's bounds are clear of the panel, within the margins, and between the rules.
  claim margin + @panel.width <= result.origin.x + bounds.left
  claim result.origin.x + bounds.right <= margin + result.width
  claim body_top <= result.origin.y + bounds.top
  claim result.origin.y + bounds.bottom < result.bottom
  claim body_top + @panel.height < result.bottom and min_width <= result.width

  needed = @panel.width + bounds.width()
  width = max(needed, min_width)
  Body {
    origin: Point {
      x: margin + @panel.width + (width - needed) / 2 - bounds.left,
      y: body_top - bounds.top,
    },
    width,
    bottom: body_top + max(bounds.height(), @panel.height) + 36,
  }
}

fn rule(y: Int, width: Int) -> Html {
  svg.line(Point { x: margin, y }, Point { x: margin + width, y }, 1, :rule)
}

// Returns the key, centered on the x axis, and its width.
fn key_row(has_tones: Bool) -> (Html, Int) {
  var entries: List<(Html, Text)> = [
    (svg.placed(schematic.symbol(:dam), Point { x: 0, y: 6 }, 270), "dam and reservoir"),
    (schematic.symbol(:gauge), "gauge"),
    (schematic.symbol(:town), "town"),
  ]

  if has_tones {
    entries.push((swatch(:upstream), "drains to this dam"))
    entries.push((swatch(:downstream), "downstream of it"))
  }

  var parts = List<Html>(), x = 0
  for (sample, words) in entries {
    meaning = Line(words, :plain)
    parts.push(svg.placed(sample, Point { x: x + 11, y: 0 }))
    parts.push(svg.text(meaning, x + 28, -7, :ink))
    x += meaning.width + 48
  }

  ("{parts}", x)
}

fn swatch(tone: Tone) -> Html {
  svg.line(Point { x: -8, y: 0 }, Point { x: 8, y: 0 }, 5, tone.water)
}

fn footnotes(schematic: Schematic) -> List<Text> {
  var notes: List<Text> = [
    "Not to scale. Banks are as seen facing downstream, and the larger arm of each confluence runs straight.",
    "Each km is measured up from the downstream end of its own reach. 1 hm³ is a million cubic metres.",
  ]

  omitted = schematic.omitted_reach_count
  if omitted > 0 {
    notes.push(
      "Left out, with nothing listed on or above: {omitted.with_noun("reach", "reaches")}."
    )
  }

  notes
}
