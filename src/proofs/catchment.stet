// Why the search finds just the places that drain to its target.
part of catchment

// Whether `feeders` has only true ones, and all that link the first `count` places to others.
spec fn are_feeders(basin: Basin, feeders: [List<Int>], count: Int) -> Bool {
  count <= feeders.size
    and feeders.size == basin.places.size
    and every next, sources in feeders {
      every source in sources { feeds(basin, source, next) }
    }
    and every source in 0..count {
      every next in 0..feeders.size {
        (if basin.drainage.below[source] == next { feeders[next].has(source) })
          and if is_dam(basin, source) and basin.main_places[source] == next and next != source {
            feeders[next].has(source) and feeders[source].has(next)
          }
      }
    }
}

// Whether nothing outside feeds a place that's inside.
spec fn is_closed(basin: Basin, is_inside: [Bool]) -> Bool {
  is_inside.size == basin.places.size and every source in 0..is_inside.size {
    every next in 0..is_inside.size {
      if feeds(basin, source, next) and is_inside[next] { is_inside[source] }
    }
  }
}

proof fn feeders_close(basin: Basin, feeders: [List<Int>], is_inside: [Bool]) {
  require are_feeders(basin, feeders, basin.places.size), is_inside.size == basin.places.size
  require every next in 0..is_inside.size {
    every source in feeders[next] {
      if is_inside[next] { is_inside[source] }
    }
  }

  claim is_closed(basin, is_inside)

  prove every source, main in basin.main_places {
    if is_dam(basin, source) { is_inside.get(main) == is_inside[source] }
  }
}

proof fn misses_none(basin: Basin, is_inside: [Bool], target: Int) {
  require is_closed(basin, is_inside), is_inside.get(target) == true
  claim every source in 0..is_inside.size {
    if drains_to(basin, source, target) { is_inside[source] }
  } by {
    prove every steps: Steps {
      if drains_within(basin, source, target, steps.count) { is_inside[source] }
    } by {
      misses_none_within(basin, is_inside, source, target, steps.count)
    }
  }
}

proof fn misses_none_within(basin: Basin, is_inside: [Bool], source: Int, target: Int, steps: Int) {
  require is_closed(basin, is_inside), is_inside.get(target) == true
  decreases steps
  claim if drains_within(basin, source, target, steps) { is_inside.get(source) == true }

  if steps > 0 {
    prove every next in 0..is_inside.size {
      if drains_within(basin, next, target, steps - 1) { is_inside[next] }
    } by {
      misses_none_within(basin, is_inside, next, target, steps - 1)
    }
  }
}

proof fn drains_in(basin: Basin, source: Int, target: Int, steps: Steps) {
  require drains_within(basin, source, target, steps.count)
  claim drains_to(basin, source, target)
}

proof fn drains_onward(basin: Basin, source: Int, next: Int, target: Int) {
  require feeds(basin, source, next), drains_to(basin, next, target)
  claim drains_to(basin, source, target)

  prove every steps: Steps {
    if drains_within(basin, next, target, steps.count) { drains_to(basin, source, target) }
  } by {
    drains_in(basin, source, target, Steps { count: max(steps.count, 0) + 1 })
  }
}
