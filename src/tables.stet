// Words the four tables of a dam's sheet.
import ./amounts { written }
import ./basin { Basin }
import ./dams { storage_at }
import ./flood { Hit }
import ./lettering { Line }
import ./panel { Row, Table }
import ./report { Report, Stop }
import ./stops

pub fn storage(facts: Report) -> Table {
  count = facts.reservoirs.size.with_noun("reservoir", "reservoirs")
  Table {
    heading: "Storage",
    unit: "hm³",
    color: :ink,
    rows: [
      Row("{count} upstream", written(facts.upstream_storage)),
      Row("This dam's own", written(facts.own_storage)),
      Row("Total", written(facts.total_storage), :strong),
    ],
  }
}

pub fn chain(basin: Basin, below: [Stop]) -> Table {
  rows = below.map(stop => place_row(basin, stop.place, written(stop.distance)))
  Table { heading: "Chain downstream", unit: "km from the dam", color: :alarm, rows }
}

pub fn reservoirs(basin: Basin, facts: Report) -> Table {
  largest_first = facts.reservoirs.sorted_by(place => -storage_at(basin, place).units)
  var rows = largest_first.map(place => place_row(basin, place, written(storage_at(basin, place))))
  if rows.is_empty() { rows.push(Row("None", "0")) }
  Table { heading: "Reservoirs upstream", unit: "hm³", color: :deep_water, rows }
}

pub fn flooding(basin: Basin, hits: [Hit]) -> Table {
  var rows = hits.map(hit => flood_row(basin, hit))
  count = flood.headcount(basin, hits)
  var total = Row("Total people", count.people.text().with_commas(), :strong)
  if count.towns_with_no_figure > 0 {
    total.add_note("and {count.towns_with_no_figure.with_noun("town", "towns")} with no figure")
  }

  if count.repeats_a_town { total.add_note("each town counted once") }

  rows.push(total)
  Table { heading: "If this dam fails", unit: "minutes", color: :ink, rows }
}

fn flood_row(basin: Basin, hit: Hit) -> Row {
  var row = place_row(basin, hit.place, hit.arrival.whole_minutes().text().with_commas())
  if hit.outcome is some(outcome) { row.add_note(outcome.word) }
  if basin.feature_at(hit.place)?.kind == :town {
    row.add_note(hit.people.map(count => count.with_noun("person", "people")) else "no figure")
  }

  row
}

fn place_row(basin: Basin, place: Int, amount: Str) -> Row {
  var row = Row(stops.name_of(basin, place), amount)
  if basin.feature_at(place) is some(feature) {
    row.kind = feature.kind
    row.lines.push(Line(basin.listed_reach(place).name, :detail))
  }

  row
}
