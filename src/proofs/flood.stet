// What a flood's rows have to be, and why none of the chain is missing from them.
part of flood

spec fn rows_for(hits: [Hit], place: Int) -> Int { hits.count(hit => hit.place == place) }

spec fn may_have_row(basin: Basin, dam: Int, place: Int) -> Bool {
  place == outlet or (place != dam and basin.places.get(place)?.role is some(:feature(_)))
}

// Whether a row has its place's water, and the outcome that follows from that water.
spec fn is_as_spilled(basin: Basin, spilled: Spill, hit: Hit) -> Bool {
  hit.water.units == spilled.inflow(basin, hit.place)
    and (hit.outcome is not none) == is_other_dam(basin, spilled.dam, hit.place)
    and if hit.outcome is some(outcome) {
      (outcome == :failing) == (hit.water.units > spare_room(basin, hit.place))
    }
}

// The row of the town that has a riverfront here: the one that its `shares_with` names, or its own.
spec fn town_at(basin: Basin, place: Int) -> Int? {
  some(:feature(row)) = basin.places.get(place)?.role else return none
  riverfront = basin.features.get(row) else return none
  if riverfront.kind != :town { return none }
  if riverfront.shares_with is some(id) { feature_called(basin.features, :town, id) } else { row }
}

spec fn people_at(basin: Basin, place: Int) -> Int? {
  row = town_at(basin, place) else return none
  basin.features.get(row)?.people
}

spec fn is_town_flooded(basin: Basin, hits: [Hit], row: Int) -> Bool {
  any hit in hits { town_at(basin, hit.place) == row }
}

// Whether there's one row for each feature or outlet that has an arrival, apart from the named dam.
spec fn are_rows_of(basin: Basin, spilled: Spill, arrivals: [Arrival?], hits: [Hit]) -> Bool {
  every hit in hits { is_as_spilled(basin, spilled, hit) } and every place, found in arrivals {
    rows_for(hits, place) == Int(found is not none and may_have_row(basin, spilled.dam, place))
  }
}

// Whether a row says that a dam holds on the way from `from`, before it gets down to `place`.
spec fn is_held_above(basin: Basin, hits: [Hit], from: Int, place: Int) -> Bool {
  any hit in hits {
    hit.outcome == :holding and hit.place > place and passes(basin.drainage.below, from, hit.place)
  }
}

// What's in the dam's chain has exactly one row, down to the first dam that holds.
spec fn is_listed_unless_held(basin: Basin, dam: Int, hits: [Hit], place: Int) -> Bool {
  if passes(basin.drainage.below, dam, place) and may_have_row(basin, dam, place) {
    rows_for(hits, place) == 1 or is_held_above(basin, hits, dam, place)
  }
}

proof fn lists_until_held(
  basin: Basin,
  paces: [Pace],
  spilled: Spill,
  arrivals: [Arrival?],
  hits: [Hit],
  from: Int,
  place: Int,
) {
  require timing.are_never_late(basin, paces, spilled, arrivals, []),
    arrivals.size == basin.places.size
  require are_rows_of(basin, spilled, arrivals, hits)
  require 0 <= from < arrivals.size, arrivals[from] is not none, 0 <= place < arrivals.size
  decreases from
  claim if passes(basin.drainage.below, from, place) {
    arrivals[place] is not none or is_held_above(basin, hits, from, place)
  }

  if from != place and passes(basin.drainage.below, from, place) {
    if spilled.stops_at(basin, from) {
      prove rows_for(hits, from) == 1
    } else {
      lists_until_held(basin, paces, spilled, arrivals, hits, basin.drainage.below[from], place)
    }
  }
}
