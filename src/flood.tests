import random
import ./flood_model { ModelHit }
import ./helpers { Model, place_of }

// Each dam's flood, in the model's terms.
fn floods(model: Model) -> Map<Int, List<ModelHit>> {
  basin = model.basin()
  paces = timing.paces(basin) else panic("the outlet's reach has a pace")
  var by_dam = Map<Int, List<ModelHit>>()
  for dam, row in model.features {
    if row.kind != "dam" { continue }
    by_dam[dam] = of(basin, paces, place_of(basin, dam)).map(hit => ModelHit {
      feature: if basin.places[hit.place].role is :feature(number) { number } else { none },
      minutes: Int(hit.arrival.whole_minutes()),
      km: hit.arrival.distance.units / 1000,
      water: hit.water.units / 1_000_000,
      people: hit.people,
      outcome: hit.outcome?.word else "",
    })
  }

  by_dam
}

test "each dam's flood agrees with the rows" (seed: u64) {
  model = Model.random_with_floods(seed)
  for dam, hits in floods(model) { expect hits == flood_model.flood_of(model, dam) }
}

test "cutting rivers into head reaches changes no flood" (seed: u64, cuts: u64) {
  var model = Model.random_with_floods(seed), rng = random.new(cuts)
  whole = floods(model)
  model.cut_rivers(edit rng)
  expect floods(model) == whole
}

test "each dam's headcount has every flooded town once" (seed: u64) {
  model = Model.random_with_floods(seed)
  basin = model.basin()
  paces = timing.paces(basin) else panic("the outlet's reach has a pace")
  for dam, expected in floods(model) {
    figures = flood_model.figures(model, expected)
    town_rows =
      expected.filter(hit => hit.feature is some(row) and model.features[row].kind == "town")
    expect headcount(basin, of(basin, paces, place_of(basin, dam))) == Headcount {
      people: figures.sum(people => people else 0),
      towns_with_no_figure: figures.count(people => people is none),
      repeats_a_town: town_rows.size > figures.size,
    }
  }
}

test "adding riverfronts changes no other row of a flood" (seed: u64, additions: u64) {
  var model = Model.random_with_floods(seed), rng = random.new(additions)
  count = model.features.size
  before = floods(model)
  model.add_riverfronts(edit rng)

  // They may change the order of rows that tie.
  for dam, hits in floods(model) {
    others = hits.filter(hit => hit.feature is none or (hit.feature is some(row) and row < count))
    expect others.size == before[dam].size and before[dam].all(hit => others.has(hit))
  }
}
