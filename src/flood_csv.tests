import ./flood_model
import ./helpers { Model, place_of }
import ./timing

test "every flood names each town that it reaches, and shows its people" (seed: u64) {
  model = Model.random_with_floods(seed)
  basin = model.basin()
  paces = timing.paces(basin) else panic("the outlet's reach has a pace")
  for number, dam in model.features {
    if dam.kind != "dam" { continue }
    hits = flood.of(basin, paces, place_of(basin, number))
    rows = csv.rows(text(basin, hits), ',')[1..]
    for index, hit in flood_model.flood_of(model, number) {
      feature = model.features[hit.feature else continue]
      if feature.kind == "town" and feature.shares_with is some(town) {
        expect rows[index][1] == "{feature.name}, part of {model.features[town].name}"
      } else {
        expect rows[index][1] == feature.name
      }

      expect rows[index][6] == (hit.people.map(count => "{count}") else "")
    }
  }
}
