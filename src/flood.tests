import random
import ./flood_model { ModelHit }
import ./helpers { Model, place_of }

// Each dam's flood, in the model's terms.
fn floods(model: Model) -> Map<Int, List<ModelHit>> {
  basin = model.basin()
  paces = timing.paces(basin) else panic("the outlet's reach has a pace")
  var by_dam = Map<Int, List<ModelHit>>()
  for dam, row in model.features {
    if row.kind != "dam" { continue }
    by_dam[dam] = of(basin, paces, place_of(basin, dam)).map(hit => ModelHit {
      feature: if basin.places[hit.place].role is :feature(number) { number } else { none },
      minutes: Int(hit.arrival.whole_minutes()),
      km: hit.arrival.distance.units / 1000,
      water: hit.water.units / 1_000_000,
      outcome: hit.outcome?.word else "",
    })
  }

  by_dam
}

test "each dam's flood agrees with the rows" (seed: u64) {
  model = Model.random_with_floods(seed)
  for dam, hits in floods(model) { expect hits == flood_model.flood_of(model, dam) }
}

test "cutting rivers into head reaches changes no flood" (seed: u64, cuts: u64) {
  var model = Model.random_with_floods(seed), rng = random.new(cuts)
  whole = floods(model)
  for reach in 0..model.reaches.size {
    for km in reverse 1..model.reaches[reach].length {
      if rng.below(3) > 0 { model.cut(reach, km, edit rng) }
    }
  }

  expect floods(model) == whole
}
