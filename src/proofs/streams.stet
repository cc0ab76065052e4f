// Why walking up the streams comes once to each place that has to be drawn.
part of streams

// Whether `source` is visited as often as it should be by a walk that began at `first`, and has yet
// to go up from `next`.
spec fn is_covered(basin: Basin, source: Int, first: Int, next: Int, visits: Int) -> Bool {
  walked = Int(passes(basin.drainage.below, source, first))
    - Int(passes(basin.drainage.below, source, next))
  0 <= visits <= walked and if has_listed_above(basin, source) { visits == walked }
}

spec fn Stream.covers(self, basin: Basin, source: Int, first: Int, next: Int) -> Bool {
  is_covered(basin, source, first, next, @visits(source))
}

spec fn Step.covers(self, basin: Basin, source: Int, next: Int) -> Bool {
  is_covered(basin, source, @place, next, @visits(source))
}

// The two ways up from a place, or -1.
spec fn river_arm(basin: Basin, place: Int) -> Int {
  if basin.places.get(place)?.role is some(:head(_)) { -1 } else { place + 1 }
}

spec fn entering_arm(basin: Basin, place: Int) -> Int {
  reach = entering(basin.places, place) else return -1
  basin.mouths.get(reach) else -1
}

// A place's catchment is itself and those of its arms, with nothing in both.
proof fn splits_at(basin: Basin, place: Int) {
  require 0 <= place < basin.places.size
  claim every source in 0..basin.places.size {
    Int(passes(basin.drainage.below, source, place))
      == Int(source == place)
        + Int(passes(basin.drainage.below, source, river_arm(basin, place)))
        + Int(passes(basin.drainage.below, source, entering_arm(basin, place)))
  }

  (river, other) = (river_arm(basin, place), entering_arm(basin, place))

  // Nothing else flows straight into this place.
  prove every source in 0..basin.places.size {
    Int(passes(basin.drainage.below, source, place))
      == Int(source == place)
        + Int(passes(basin.drainage.below, source, river))
        + Int(passes(basin.drainage.below, source, other))
  } by {
    // So water from above has to come by one of the two arms.
    drainage.comes_by_one_arm(basin.drainage, source, place, river, other)
  }
}

// Above an empty place, all are empty.
proof fn stays_empty(basin: Basin, place: Int) {
  claim every middle in 0..basin.places.size {
    if has_listed_above(basin, middle) and passes(basin.drainage.below, middle, place) {
      has_listed_above(basin, place)
    }
  } by {
    prove every source in 0..basin.places.size {
      if passes(basin.drainage.below, source, middle) {
        passes(basin.drainage.below, source, place)
      }
    }
  }
}
