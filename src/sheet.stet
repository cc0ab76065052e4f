// One dam's sheet: the basin with its chain downstream highlighted, beside tables of that chain and
// of the storage upstream.
import markup
import ./basin { Basin }
import ./catchment { drains_to }
import ./drainage { passes }
import ./geometry { Point }
import ./lettering { Line, Style }
import ./listing { Kind, written }
import ./page { Page, Panel }
import ./report { Report, Stop, dam_at, storage_at }
import ./schematic { Schematic, Tone }
import ./svg { Color }

const min_table_width = 270
const max_name_width = 190
const indent = 22  // for a row's symbol

pub fn dam_sheet(drawing: Schematic, dam: Int) -> Text {
  // Each place is marked by where it lies from this dam.
  claim before Page.draw(shown, _) {
    shown.chosen == dam and every place in 0..drawing.basin.drainage.below.size {
      shown.tones.get(place) == true_tone(drawing.basin, dam, place)
    }
  }

  basin = drawing.basin
  facts = Report(basin, dam)
  feature = dam_at(basin, dam)
  Page {
    title: feature.full_name(),
    subtitle: "{basin.listed_reach(dam).name}, km {written(feature.km)} · {basin.reach_at(0).name} basin",
    tones: tones(facts, basin.drainage.below),
    chosen: dam,
    panel: panel([
      storage_table(facts),
      chain_table(basin, facts.chain(basin)),
      reservoir_table(basin, facts),
    ]),
  }.draw(drawing)
}

spec fn true_tone(basin: Basin, dam: Int, place: Int) -> Tone {
  if passes(basin.drainage.below, dam, place) { return :downstream }
  if not drains_to(basin, place, dam) { return :elsewhere }
  next = basin.drainage.below.get(place) else -1
  if next >= 0 and drains_to(basin, next, dam) { :upstream } else { :rim }
}

fn tones(facts: Report, below: [Int]) -> List<Tone> {
  claim result.size == facts.catchment.size
  claim every place in 0..result.size { (result[place] == :downstream) == facts.path.has(place) }
  claim every place in 0..result.size {
    if not facts.path.has(place) {
      result[place] == tone_off_path(facts.catchment, place, below[place])
    }
  }

  var by_place = List.filled_by(
    facts.catchment.size,
    place => tone_off_path(facts.catchment, place, below[place]),
  )
  for place in facts.path { by_place[place] = :downstream }
  by_place
}

fn tone_off_path(is_draining: [Bool], place: Int, next: Int) -> Tone {
  if not is_draining[place] { return :elsewhere }
  if next >= 0 and is_draining[next] { :upstream } else { :rim }
}

data Table { heading: Text, unit: Text, color: Color, rows: List<Row> }
data Row { kind: Kind?, lines: List<Line>, amount: Line }

fn Row.new(name: Str, amount: Str, style: Style = :plain) -> Row {
  Row {
    kind: none,
    lines: lettering.wrapped(name, style, max_name_width),
    amount: Line(amount, style),
  }
}

fn place_row(basin: Basin, place: Int, amount: Str) -> Row {
  feature = basin.feature_at(place) else return Row("Outlet", amount)
  var row = Row(feature.full_name(), amount)
  row.kind = feature.kind
  row.lines.push(Line(basin.listed_reach(place).name, :detail))
  row
}

fn storage_table(facts: Report) -> Table {
  count = facts.reservoirs.size.with_noun("reservoir", "reservoirs")
  Table {
    heading: "Storage",
    unit: "hm³",
    color: :ink,
    rows: [
      Row("{count} upstream", written(facts.upstream_storage)),
      Row("This dam's own", written(facts.own_storage)),
      Row("Total", written(facts.total_storage), :strong),
    ],
  }
}

fn chain_table(basin: Basin, chain: [Stop]) -> Table {
  rows = chain.map(stop => place_row(basin, stop.place, written(stop.distance)))
  Table { heading: "Chain downstream", unit: "km from the dam", color: :alarm, rows }
}

fn reservoir_table(basin: Basin, facts: Report) -> Table {
  largest_first = facts.reservoirs.sorted_by(place => -storage_at(basin, place).units)
  var rows = largest_first.map(place => place_row(basin, place, written(storage_at(basin, place))))
  if rows.is_empty() { rows.push(Row("None", "0")) }
  Table { heading: "Reservoirs upstream", unit: "hm³", color: :deep_water, rows }
}

fn panel(tables: [Table]) -> Panel {
  var width = min_table_width
  for shown in tables {
    for row in shown.rows {
      width = max(width, indent + lettering.width_of(row.lines) + 12 + row.amount.width)
    }
  }

  var parts = List<Html>(), top = 0
  for shown in tables {
    parts.push(svg.text(Line(shown.heading, :strong), 0, top, shown.color))
    parts.push(svg.text(Line(shown.unit, :detail), width, top + 1, :muted, :end))
    parts.push(
      svg.line(Point { x: 0, y: top + 19 }, Point { x: width, y: top + 19 }, 2, shown.color)
    )
    top += 28
    for row in shown.rows {
      parts.push(row.draw(top, width))
      top += lettering.height_of(row.lines) + 6
    }

    top += 22
  }

  Panel { content: "<g class='tables'>{parts}</g>", width: width + 48, height: top }
}

fn Row.draw(self, top: Int, width: Int) -> Html {
  var parts = List<Html>(), y = top
  if @kind is some(kind) {
    small: Html = "<g transform='scale(0.7)'>{schematic.symbol(kind)}</g>"
    parts.push(svg.placed(small, Point { x: 8, y: top + 13 }, 270))
  }

  for line in @lines {
    parts.push(svg.text(line, indent, y, if line.style == :detail { :muted } else { :ink }))
    y += line.style.leading
  }

  "{parts}{svg.text(@amount, width, top, :ink, :end)}"
}
