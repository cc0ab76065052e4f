// What holds partway through joining the rows.
part of basin

spec fn Network.follows(self, rows: Listing) -> Bool {
  is_joined_up(rows.reaches, rows.features, @places, @drainage.below, @mouths)
}

// Whether each reach that has been joined has all of its stops.
spec fn Network.has_stops(self, stops: [List<Place>]) -> Bool {
  every reach, mouth in @mouths {
    0 <= reach < stops.size
      and every k, stop in stops[reach] { @places.get(mouth + 1 + k)?.role == stop.role }
  }
}

// A reach has one row, so only one place can bring it in.
proof fn enters_once(rows: Listing, network: Network, at: Int, reach: Int) {
  require network.follows(rows), entering(network.places, at) == reach
  claim if network.mouths.get(reach) is some(mouth) { network.drainage.below.get(mouth) == at }
}

// Whether the stops that have been gathered so far are right, in order of rank, and all come before
// this rank and row.
spec fn are_gathered(rows: Listing, stops: [List<Place>], next_rank: Int, next_row: Int) -> Bool {
  stops.size == rows.reaches.size and every reach in 0..stops.size {
    are_gathered_on(rows, reach, stops[reach], next_rank, next_row)
  }
}

spec fn are_gathered_on(
  rows: Listing,
  reach: Int,
  stops: [Place],
  next_rank: Int,
  next_row: Int,
) -> Bool {
  every j in 0..stops.size {
    stops[j].reach == reach
      and is_as_listed(rows.reaches, rows.features, stops[j])
      and stops[j].role is :feature(_) | :confluence(_, _)
      and precedes(rows.features, stops[j].role, next_rank, next_row)
  }
    and every j in 0..stops.size {
      every i in 0..j { ranks_below(rows.features, stops[i].role, stops[j].role) }
    }
}

// Whether these are places of one reach above its mouth, in order up to its head.
spec fn are_stops_of(reaches: [Reach], features: [Feature], reach: Int, stops: [Place]) -> Bool {
  stops.size > 0
    and every j in 0..stops.size {
      stops[j].reach == reach
        and is_as_listed(reaches, features, stops[j])
        and stops[j].role is not :mouth
        and (stops[j].role is :head(_)) == (j == stops.size - 1)
    }
    and every j in 0..stops.size {
      every i in 0..j { belongs_below(features, stops[i], stops[j]) }
    }
}

// Whether a feature is among the stops of the reach that its row names.
spec fn has_stop(reaches: [Reach], features: [Feature], stops: [List<Place>], number: Int) -> Bool {
  feature = features.get(number) else return false
  reach = reach_called(reaches, feature.on)
  0 <= reach < stops.size and has_role(stops[reach], :feature(number))
}

proof fn stop_is_placed(rows: Listing, network: Network, stops: [List<Place>], number: Int) {
  require network.has_stops(stops), has_stop(rows.reaches, rows.features, stops, number)
  require every reach in 0..stops.size { network.mouths.has(reach) }
  claim has_role(network.places, :feature(number))

  reach = reach_called(rows.reaches, rows.features[number].on)
  if stops[reach].find_where(stop => stop.role == :feature(number)) is some(k) {
    prove network.places.get(network.mouths[reach] + 1 + k)?.role == :feature(number)
  }
}

// Whether `heads` has only head reaches, and all of those among the first `count` reaches.
spec fn are_heads(reaches: [Reach], heads: Map<Int, Int>, count: Int) -> Bool {
  every lower, upper in heads { is_head_of(reaches, upper, lower) } and every upper in 0..count {
    if reaches.get(upper)?.outflow is some(:head(on)) {
      heads.get(reach_called(reaches, on)) == upper
    }
  }
}
