// What drains to a place, given that what drains to one dam of a reservoir drains to all of them.
import ./basin { Basin }
import ./dams { is_dam }
import ./drainage { passes }

part proofs/catchment

// Whether the two places are one, or dams of one reservoir. No water crosses between riverfronts.
pub spec fn have_one_water(basin: Basin, a: Int, b: Int) -> Bool {
  a == b or (is_dam(basin, a) and basin.main_places.get(a) == basin.main_places.get(b))
}

// Whether `source` flows straight to `next`, or the two hold back one reservoir.
pub spec fn feeds(basin: Basin, source: Int, next: Int) -> Bool {
  0 <= source < basin.places.size
    and 0 <= next < basin.places.size
    and (basin.drainage.below[source] == next or have_one_water(basin, source, next))
}

pub spec data Steps { count: Int }

// Whether `source` is `target`, or feeds it by way of any other places.
pub spec fn drains_to(basin: Basin, source: Int, target: Int) -> Bool {
  opaque
  any steps: Steps { drains_within(basin, source, target, steps.count) }
}

pub spec fn drains_within(basin: Basin, source: Int, target: Int, steps: Int) -> Bool {
  decreases steps

  source == target
    or (steps > 0 and any next in 0..basin.places.size {
      feeds(basin, source, next) and drains_within(basin, next, target, steps - 1)
    })
}

// Returns, for each place, whether it drains to `target`.
pub fn of(basin: Basin, target: Int) -> List<Bool> {
  claim result.size == basin.places.size
  claim every source in 0..result.size { result[source] == drains_to(basin, source, target) }

  feeders = feeders_by_place(basin)
  var is_inside = List.filled(basin.places.size, false), pending: List<Int> = [target]
  while pending.pop() is some(place) {
    invariant every source in pending { drains_to(basin, source, target) }
    invariant every source in 0..is_inside.size {
      if is_inside[source] { drains_to(basin, source, target) }
    }

    invariant is_inside.get(target) == true or pending.has(target)
    invariant every next in 0..is_inside.size {
      every source in feeders[next] {
        if is_inside[next] { is_inside[source] or pending.has(source) }
      }
    }

    if is_inside[place] { continue }
    is_inside[place] = true
    prove every source in feeders[place] { drains_to(basin, source, target) } by {
      drains_onward(basin, source, place, target)
    }

    pending.extend(feeders[place])
  }

  proof feeders_close(basin, feeders, is_inside)
  proof misses_none(basin, is_inside, target)
  is_inside
}

// The dams of a reservoir feed each other by way of its main dam.
fn feeders_by_place(basin: Basin) -> List<List<Int>> {
  claim are_feeders(basin, result, basin.places.size)

  var feeders = List.filled(basin.places.size, List<Int>())
  for source, next in basin.drainage.below {
    invariant are_feeders(basin, feeders, source)

    if next >= 0 { feeders[next].push(source) }
    main = basin.main_places[source]
    if main != source and basin.feature_at(source)?.kind == :dam {
      feeders[main].push(source)
      feeders[source].push(main)
    }
  }

  feeders
}

// All water that passes a place drains to it, and where no dams share, no other does.
pub proof fn follows_the_streams(basin: Basin, source: Int, target: Int) {
  require 0 <= source < basin.places.size, 0 <= target < basin.places.size
  decreases source
  claim if passes(basin.drainage.below, source, target) { drains_to(basin, source, target) }
  claim if basin.features.all(row => row.kind != :dam or row.shares_with is none)
      and drains_to(basin, source, target) {
    passes(basin.drainage.below, source, target)
  } by {
    above =
      range_list(0, basin.places.size).map(place => passes(basin.drainage.below, place, target))
    misses_none(basin, above, target)
  }

  if source != target and passes(basin.drainage.below, source, target) {
    follows_the_streams(basin, basin.drainage.below[source], target)
    drains_onward(basin, source, basin.drainage.below[source], target)
  }
}

// A dam drains to a place just if its main dam does, as both do to any dam of their reservoir.
pub proof fn drains_as_one(basin: Basin, dam: Int, target: Int) {
  require 0 <= dam < basin.places.size, 0 <= target < basin.places.size
  claim if is_dam(basin, dam) {
    drains_to(basin, dam, target) == drains_to(basin, basin.main_places[dam], target)
  }

  claim if have_one_water(basin, dam, target) { drains_to(basin, dam, target) }

  if have_one_water(basin, dam, target) { drains_onward(basin, dam, target, target) }
}
