// Writes a flood as CSV.
import csv
import ./basin { Basin }
import ./flood { Hit }
import ./stops

const header: List<Text> = [
  "kind", "name", "reach", "km_from_dam", "minutes", "water_hm3", "people", "outcome",
]

pub fn text(basin: Basin, hits: [Hit]) -> Text {
  var writer = csv.Writer.for_programs(',', line_ending: :lf)
  writer.write_row(header)
  for hit in hits {
    writer.write_row(
      place_cells(basin, hit.place) + [
        hit.arrival.distance.text().without_trailing_zeros(),
        hit.arrival.whole_minutes().text(),
        hit.water.text().without_trailing_zeros(),
        hit.people.map(count => "{count}") else "",
        hit.outcome?.word else "",
      ]
    )
  }

  writer.take_text()
}

fn place_cells(basin: Basin, place: Int) -> List<Text> {
  name = stops.name_of(basin, place)
  feature = basin.feature_at(place) else return ["outlet", name, basin.outlet_reach().name]
  [feature.kind.name, name, basin.listed_reach(place).name]
}
