// A slow, plain account of a flood, from a made-up river system's rows alone.
import ./helpers { Model }

// The outlet has no feature.
pub data ModelHit { feature: Int?, minutes: Int, km: Int, water: Int, people: Int?, outcome: Text }

// Its stops are the features, by their numbers, and then the outlet.
data ModelFlood {
  model: Model,
  dam: Int,
  waters: List<Set<Int>>,        // the reservoirs whose water comes down the streams to each stop
  firsts: Map<Int, (Int, Int)>,  // the minutes and km to each stop that's reached or fails
}

pub fn flood_of(model: Model, dam: Int) -> List<ModelHit> {
  outlet = model.features.size
  below = List.filled_by(outlet, upper => {
    List.filled_by(outlet, lower => lower).filter(lower => model.distance(upper, lower) is not none)
  })

  var flood = ModelFlood {
    model,
    dam,
    waters: List.filled(outlet + 1, Set<Int>()),
    firsts: Map.of_pairs([(dam, (0, 0))]),
  }

  loop {
    before = (copy flood.waters, copy flood.firsts)
    for stop in 0..outlet {
      flood.go_on(stop, next: below[stop].max_by(lower => below[lower].size) else outlet)
    }

    if before.0 == flood.waters and before.1 == flood.firsts { break }
  }

  stops = flood.firsts.keys().filter(stop => stop != dam).sorted_by(stop => {
    (flood.firsts[stop].0, if stop == outlet { 1 } else { -below[stop].size }, stop)
  })

  stops.map(stop => ModelHit {
    feature: if stop == outlet { none } else { stop },
    minutes: flood.firsts[stop].0,
    km: flood.firsts[stop].1,
    water: flood.volume(stop),
    people: town_of(model, stop).map(town => model.features[town].people) else none,
    outcome: flood.outcome(stop),
  })
}

// The town that a stop is a riverfront of.
fn town_of(model: Model, stop: Int) -> Int? {
  if model.features.get(stop)?.kind != "town" { return none }
  model.features[stop].shares_with else stop
}

// The people of each town in a flood.
pub fn figures(model: Model, hits: [ModelHit]) -> List<Int?> {
  towns = Set.of(hits.filter_map(hit => town_of(model, try hit.feature)))
  towns.keys().map(town => model.features[town].people)
}

fn ModelFlood.go_on(edit self, stop: Int, next: Int) {
  (minutes, km) = @firsts.get(stop) else return
  if @outcome(stop) == "holds" { return }
  for other in @dams_with(stop) { @arrive(other, (minutes, km)) }

  var water = @water(stop)
  if stop == @dam or @outcome(stop) == "fails" { water.add(@model.reservoir(stop)) }
  @waters[next].add_all(water)

  (from, to) = (way_out(@model, stop), way_out(@model, next))
  @arrive(next, (minutes + from.0 - to.0, km + from.1 - to.1))
}

fn ModelFlood.arrive(edit self, stop: Int, way: (Int, Int)) {
  if not @firsts.has(stop) or way < @firsts[stop] { @firsts[stop] = way }
}

// All the dams of a stop's reservoir, unless that's the one that the flood began at.
fn ModelFlood.dams_with(self, stop: Int) -> List<Int> {
  if @model.features.get(stop)?.kind != "dam" or @model.reservoir(stop) == @model.reservoir(@dam) {
    return []
  }

  numbers = List.filled_by(@model.features.size, number => number)
  numbers.filter(other => @model.reservoir(other) == @model.reservoir(stop))
}

fn ModelFlood.water(self, stop: Int) -> Set<Int> {
  var water = copy @waters[stop]
  for dam in @dams_with(stop) {
    water.add_all(@waters[dam])
    water.swap_remove(@model.reservoir(stop))
  }

  water
}

fn ModelFlood.volume(self, stop: Int) -> Int {
  @water(stop).keys().sum(reservoir => @model.features[reservoir].storage)
}

fn ModelFlood.outcome(self, stop: Int) -> Text {
  if @dams_with(stop).is_empty() { return "" }
  if @volume(stop) > @model.features[@model.reservoir(stop)].spare { "fails" } else { "holds" }
}

// The minutes and the km from a stop down to the outlet.
fn way_out(model: Model, stop: Int) -> (Int, Int) {
  feature = model.features.get(stop) else return (0, 0)
  var (reach, km) = (feature.on, feature.km)
  var minutes = 0, distance = 0
  while reach >= 0 {
    minutes += km * pace_of(model, reach)
    distance += km
    (reach, km) = (model.reaches[reach].on, model.reaches[reach].km)
  }

  (minutes, distance)
}

fn pace_of(model: Model, reach: Int) -> Int {
  model.reaches[reach].pace else pace_of(model, model.reaches[reach].on)
}
