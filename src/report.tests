import random
import ./helpers { Model, basin_of, place_of }

test "a cascade's top reservoir is counted once, and a stream that joins below isn't" {
  basin = basin_of("""
    reach,A,,,,50,
    reach,Above,A,10.001,left,5,
    reach,Below,A,9.999,right,5,
    dam,Low,A,10,,,0.1
    dam,Middle,A,20,,,0.2
    dam,Top,A,30,,,40
    dam,Side,Above,1,,,800
    dam,Apart,Below,1,,,16000
    """)

  low = Report(basin, place_of(basin, 0))
  expect low.upstream_storage == 840.2 and low.total_storage == 840.3
  expect low.chain(basin) == [Stop { place: outlet, distance: 10 }]
}

test "each dam's report agrees with the rows" (seed: u64) {
  var model = Model.random(seed), rng = random.new(~seed)
  model.add_riverfronts(edit rng)
  basin = model.basin()
  for dam, row in model.features {
    if row.kind != "dam" { continue }

    var below = List<Stop>()
    for other in 0..model.features.size {
      km = model.distance(dam, other) else continue
      below.push(Stop { place: place_of(basin, other), distance: Km(km) })
    }

    above = model.reservoirs_above(dam)
    storage = above.sum(other => model.features[other].storage)
    own = model.features[model.reservoir(dam)].storage

    report = Report(basin, place_of(basin, dam))
    expect report.reservoirs.sorted() == above.map(other => place_of(basin, other)).sorted()
    expect report.upstream_storage == Storage(storage)
    expect report.total_storage == Storage(storage + own)

    chain = report.chain(basin)
    expect chain.size == below.size + 1 and below.all(stop => chain.has(stop))
    expect chain.map(stop => stop.distance).is_sorted()
  }
}

// Each dam's total, and the names and distances in its chain.
fn totals_and_chains(basin: Basin) -> Map<Text, (Storage, List<(Text?, Km)>)> {
  Map.of(dams.places(basin), dam => {
    report = Report(basin, dam)
    chain = report.chain(basin).map(stop => {
      (basin.feature_at(stop.place).map(feature => copy feature.name), stop.distance)
    })

    (copy dams.dam_at(basin, dam).name, (report.total_storage, chain))
  })
}

test "cutting rivers into head reaches changes no chain and no total" (seed: u64, cuts: u64) {
  var model = Model.random(seed), rng = random.new(cuts)
  whole = totals_and_chains(model.basin())
  model.cut_rivers(edit rng)
  expect totals_and_chains(model.basin()) == whole
}
