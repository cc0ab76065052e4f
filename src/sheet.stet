// One dam's sheet: the basin with its chain downstream highlighted, beside tables of that chain,
// of the storage upstream and, if the list has paces, of the dam's flood.
import markup
import ./amounts { written }
import ./basin { Basin }
import ./catchment { drains_to }
import ./dams { dam_at, storage_at }
import ./drainage { passes }
import ./flood { Hit }
import ./geometry { Point }
import ./lettering { Line, Style }
import ./listing { Kind }
import ./page { Page, Panel }
import ./report { Report, Stop }
import ./schematic { Schematic, Tone }
import ./stops
import ./svg { Color }
import ./timing

const min_table_width = 270
const max_name_width = 190
const indent = 22  // for a row's symbol

const flood_caution = "The flood is a rough screening, and no hydraulic study. "
  + "A dam shown as holding may still fail, and other places may be flooded."

pub fn dam_sheet(drawing: Schematic, dam: Int) -> Text {
  // Each place is marked by where it lies from this dam, and whether it's in the flood.
  claim before Page.draw(shown, _) {
    shown.chosen == dam and every place in 0..drawing.basin.drainage.below.size {
      shown.tones.get(place) == true_tone(drawing.basin, dam, place, flood_of(drawing.basin, dam))
    }
  }

  basin = drawing.basin
  facts = Report(basin, dam)
  feature = dam_at(basin, dam)
  var tables: List<Table> = [
    storage_table(facts),
    chain_table(basin, facts.chain(basin)),
    reservoir_table(basin, facts),
  ]

  var shown_tones = tones(facts, basin.drainage.below), notes = List<Text>()
  if flood_of(basin, dam) is some(hits) {
    tables.push(flood_table(basin, hits))
    notes.push(flood_caution)
    unfade(edit shown_tones, hits)
  }

  Page {
    title: feature.full_name(),
    subtitle: "{basin.listed_reach(dam).name}, km {written(feature.km)} · {basin.outlet_reach().name} basin",
    tones: shown_tones,
    chosen: dam,
    panel: panel(tables),
    notes,
  }.draw(drawing)
}

fn flood_of(basin: Basin, dam: Int) -> List<Hit>? { flood.of(basin, try timing.paces(basin), dam) }

spec fn true_tone(basin: Basin, dam: Int, place: Int, flooded: List<Hit>?) -> Tone {
  if passes(basin.drainage.below, dam, place) { return :downstream }
  if not drains_to(basin, place, dam) {
    is_hit = flooded is some(hits) and hits.any(hit => hit.place == place)
    return if is_hit { :flooded } else { :elsewhere }
  }

  next = basin.drainage.below.get(place) else -1
  if next >= 0 and drains_to(basin, next, dam) { :upstream } else { :rim }
}

fn tones(facts: Report, below: [Int]) -> List<Tone> {
  claim result.size == facts.catchment.size
  claim every place in 0..result.size { (result[place] == :downstream) == facts.path.has(place) }
  claim every place in 0..result.size {
    if not facts.path.has(place) {
      result[place] == tone_off_path(facts.catchment, place, below[place])
    }
  }

  var by_place = List.filled_by(
    facts.catchment.size,
    place => tone_off_path(facts.catchment, place, below[place]),
  )
  for place in facts.path { by_place[place] = :downstream }
  by_place
}

fn tone_off_path(is_draining: [Bool], place: Int, next: Int) -> Tone {
  if not is_draining[place] { return :elsewhere }
  if next >= 0 and is_draining[next] { :upstream } else { :rim }
}

fn unfade(edit by_place: List<Tone>, hits: [Hit]) {
  claim by_place.size == old by_place.size
  claim every place, tone in old by_place {
    by_place[place]
      == if tone == :elsewhere and hits.any(hit => hit.place == place) { :flooded } else { tone }
  }

  for hit in hits {
    if by_place[hit.place] == :elsewhere { by_place[hit.place] = :flooded }
  }
}

data Table { heading: Text, unit: Text, color: Color, rows: List<Row> }

// `lines` go on the left, and `amount` on the right, with any note below it.
data Row { kind: Kind?, lines: List<Line>, amount: List<Line> }

fn Row.new(name: Str, amount: Str, style: Style = :plain) -> Row {
  Row {
    kind: none,
    lines: lettering.wrapped(name, style, max_name_width),
    amount: [Line(amount, style)],
  }
}

fn place_row(basin: Basin, place: Int, amount: Str) -> Row {
  var row = Row(stops.name_of(basin, place), amount)
  if basin.feature_at(place) is some(feature) {
    row.kind = feature.kind
    row.lines.push(Line(basin.listed_reach(place).name, :detail))
  }

  row
}

fn storage_table(facts: Report) -> Table {
  count = facts.reservoirs.size.with_noun("reservoir", "reservoirs")
  Table {
    heading: "Storage",
    unit: "hm³",
    color: :ink,
    rows: [
      Row("{count} upstream", written(facts.upstream_storage)),
      Row("This dam's own", written(facts.own_storage)),
      Row("Total", written(facts.total_storage), :strong),
    ],
  }
}

fn chain_table(basin: Basin, chain: [Stop]) -> Table {
  rows = chain.map(stop => place_row(basin, stop.place, written(stop.distance)))
  Table { heading: "Chain downstream", unit: "km from the dam", color: :alarm, rows }
}

fn reservoir_table(basin: Basin, facts: Report) -> Table {
  largest_first = facts.reservoirs.sorted_by(place => -storage_at(basin, place).units)
  var rows = largest_first.map(place => place_row(basin, place, written(storage_at(basin, place))))
  if rows.is_empty() { rows.push(Row("None", "0")) }
  Table { heading: "Reservoirs upstream", unit: "hm³", color: :deep_water, rows }
}

fn flood_table(basin: Basin, hits: [Hit]) -> Table {
  var rows = hits.map(hit => flood_row(basin, hit))
  count = flood.headcount(basin, hits)
  var total = Row("Total people", count.people.text().with_commas(), :strong)
  if count.towns_with_no_figure > 0 {
    total.add_note("and {count.towns_with_no_figure.with_noun("town", "towns")} with no figure")
  }

  if count.repeats_a_town { total.add_note("each town counted once") }

  rows.push(total)
  Table { heading: "If this dam fails", unit: "minutes", color: :ink, rows }
}

fn flood_row(basin: Basin, hit: Hit) -> Row {
  var row = place_row(basin, hit.place, hit.arrival.whole_minutes().text().with_commas())
  if hit.outcome is some(outcome) { row.add_note(outcome.word) }
  if basin.feature_at(hit.place)?.kind == :town {
    row.add_note(hit.people.map(count => count.with_noun("person", "people")) else "no figure")
  }

  row
}

fn Row.add_note(edit self, note: Str) { @amount.push(Line(note, :detail)) }

fn panel(tables: [Table]) -> Panel {
  var width = min_table_width
  for shown in tables {
    for row in shown.rows {
      width =
        max(width, indent + lettering.width_of(row.lines) + 12 + lettering.width_of(row.amount))
    }
  }

  var parts = List<Html>(), top = 0
  for shown in tables {
    parts.push(svg.text(Line(shown.heading, :strong), 0, top, shown.color))
    parts.push(svg.text(Line(shown.unit, :detail), width, top + 1, :muted, :end))
    parts.push(
      svg.line(Point { x: 0, y: top + 19 }, Point { x: width, y: top + 19 }, 2, shown.color)
    )
    top += 28
    for row in shown.rows {
      parts.push(row.draw(top, width))
      top += max(lettering.height_of(row.lines), lettering.height_of(row.amount)) + 6
    }

    top += 22
  }

  Panel { content: "<g class='tables'>{parts}</g>", width: width + 48, height: top }
}

fn Row.draw(self, top: Int, width: Int) -> Html {
  var parts = List<Html>()
  if @kind is some(kind) {
    small: Html = "<g transform='scale(0.7)'>{schematic.symbol(kind)}</g>"
    parts.push(svg.placed(small, Point { x: 8, y: top + 13 }, 270))
  }

  "{parts}{cell(@lines, indent, top, :start)}{cell(@amount, width, top, :end)}"
}

fn cell(lines: [Line], x: Int, top: Int, anchor: svg.Anchor) -> Html {
  var parts = List<Html>(), y = top
  for line in lines {
    parts.push(svg.text(line, x, y, if line.style == :detail { :muted } else { :ink }, anchor))
    y += line.style.leading
  }

  "{parts}"
}
