// What holds partway through joining the rows.
part of basin

spec fn Network.follows(self, rows: Listing) -> Bool {
  is_joined_up(rows.reaches, rows.features, @places, @drainage.below, @mouths)
}

// Whether each reach that has been joined has all the places that were gathered for it.
spec fn Network.has_all_gathered(self, gathered: [List<Place>]) -> Bool {
  every reach, mouth in @mouths {
    0 <= reach < gathered.size
      and every k, place in gathered[reach] { @places.get(mouth + 1 + k)?.role == place.role }
  }
}

// Whether every place that has been joined is a mouth, or was gathered for its reach.
spec fn Network.has_only_gathered(self, gathered: [List<Place>]) -> Bool {
  every place in @places {
    0 <= place.reach < gathered.size and place.is_among(gathered[place.reach])
  }
}

spec fn Place.is_among(self, gathered: [Place]) -> Bool {
  @role is :mouth or gathered.any(other => other.site() == @site() and other.role == @role)
}

spec fn are_joins_gathered(rows: Listing, gathered: [List<Place>]) -> Bool {
  every lowers in gathered {
    every uppers in gathered {
      are_joins_in_order(rows.reaches, rows.features, lowers, uppers)
    }
  }
}

proof fn joins_in_order(rows: Listing, network: Network, gathered: [List<Place>], reach: Int) {
  require are_joins_gathered(rows, gathered),
    network.has_only_gathered(gathered),
    0 <= reach < gathered.size
  claim are_joins_in_order(rows.reaches, rows.features, network.places, gathered[reach])
  claim are_joins_in_order(rows.reaches, rows.features, gathered[reach], network.places)
}

proof fn is_not_own_head(basin: Basin, at: Int) {
  require 0 <= at < basin.places.size
  claim not is_head_of(basin.reaches, basin.places[at].reach, basin.places[at].reach)

  mouth = basin.mouths[basin.places[at].reach]
  prove is_linked(basin.reaches, basin.places, basin.drainage.below, mouth)
  prove basin.places.get(basin.drainage.below[mouth])?.reach != basin.places[at].reach
}

// Water from a head reach passes all of the reach below.
proof fn water_crosses_join(basin: Basin, source: Int, point: Int) {
  require 0 <= source < basin.places.size, 0 <= point < basin.places.size
  require basin.places[source].reach != basin.places[point].reach
  require is_head_of(basin.reaches, basin.places[source].reach, basin.places[point].reach)
  claim passes(basin.drainage.below, source, point)

  water_leaves_by_mouth(basin, source, point)
  head = basin.drainage.below[basin.mouths[basin.places[source].reach]]
  prove basin.places.get(head) is some(top)
    and top.role is :head(_)
    and top.reach == basin.places[point].reach
  water_follows_km(basin, head, point)
}

// Two places for one row would be at one spot, where neither could be below the other.
proof fn row_has_one_place(reaches: [Reach], features: [Feature], places: [Place], a: Int, b: Int) {
  require 0 <= a < places.size, 0 <= b < places.size, have_own_heads(reaches)
  require is_as_listed(reaches, features, places[a]), is_as_listed(reaches, features, places[b])
  require are_in_order(features, places), are_joins_in_order(reaches, features, places, places)
  claim if places[a].role == places[b].role and places[a].role is not :mouth | :head(none) {
    a == b
  }

  (first, second) = (places[a], places[b])
  if first.role == second.role and first.role is not :mouth | :head(none) {
    // They aren't on the two sides of a join.
    prove not is_join(reaches, first.site(), second.site()) or first.role is :head(_)

    // Nor are they the other way round.
    prove not is_join(reaches, second.site(), first.site()) or first.role is :head(_)

    // So they're on one reach. The search is slow unless it takes one role at a time.
    prove first.site() == second.site() by { cases first.role }
  }
}

// A reach has one row, so only one place can bring it in.
proof fn enters_once(rows: Listing, network: Network, at: Int, reach: Int) {
  require network.follows(rows), entering(network.places, at) == reach
  claim if network.mouths.get(reach) is some(mouth) { network.drainage.below.get(mouth) == at }

  if network.mouths.get(reach) is some(mouth) {
    entry = network.drainage.below[mouth]
    row_has_one_place(rows.reaches, rows.features, network.places, at, entry)
  }
}

// Whether the places that have been gathered so far are right, in order of rank, and all come
// before this rank and row.
spec fn are_gathered(
  rows: Listing,
  gathered: [List<Place>],
  next_rank: Int,
  next_row: Int,
) -> Bool {
  gathered.size == rows.reaches.size
    and are_joins_gathered(rows, gathered)
    and every reach in 0..gathered.size {
      are_gathered_on(rows, reach, gathered[reach], next_rank, next_row)
    }
}

spec fn are_gathered_on(
  rows: Listing,
  reach: Int,
  places: [Place],
  next_rank: Int,
  next_row: Int,
) -> Bool {
  every j in 0..places.size {
    places[j].reach == reach
      and is_as_listed(rows.reaches, rows.features, places[j])
      and places[j].role is :feature(_) | :confluence(_, _)
      and precedes(rows.features, places[j].role, next_rank, next_row)
  }
    and every j in 0..places.size {
      every i in 0..j { ranks_below(rows.features, places[i].role, places[j].role) }
    }
}

// Whether these are places of one reach above its mouth, in order up to its head.
spec fn are_above_mouth(
  reaches: [Reach],
  features: [Feature],
  reach: Int,
  places: [Place],
) -> Bool {
  places.size > 0
    and every j in 0..places.size {
      places[j].reach == reach
        and is_as_listed(reaches, features, places[j])
        and places[j].role is not :mouth
        and (places[j].role is :head(_)) == (j == places.size - 1)
    }
    and every j in 0..places.size {
      every i in 0..j { belongs_below(features, places[i], places[j]) }
    }
}

spec fn is_gathered(gathered: [List<Place>], role: Role) -> Bool {
  gathered.any(on_reach => has_role(on_reach, role))
}

// Whether each reach's id leads to that reach, and no other key leads to any.
spec fn are_by_id(reaches: [Reach], by_id: Map<Text, Int>) -> Bool {
  every key, number in by_id {
    0 <= number < reaches.size and key_of(reaches[number].id) == key
  }
    and every number, reach in reaches {
      key_of(reach.id) is some(key) and by_id.get(key) == number
    }
}

// Whether `heads` has only head reaches, and all of those among the first `count` reaches.
spec fn are_heads(reaches: [Reach], heads: Map<Int, Int>, count: Int) -> Bool {
  every lower, upper in heads { is_head_of(reaches, upper, lower) } and every upper in 0..count {
    if reaches.get(upper)?.outflow is some(:head(on)) {
      heads.get(reach_called(reaches, on)) == upper
    }
  }
}

// Whether `names` has each name that two of the first `count` reaches have.
spec fn has_shared_names(reaches: [Reach], names: Set<Text>, count: Int) -> Bool {
  every j, reach in reaches {
    every i in 0..j {
      if j < count and key_of(reaches[i].name) == key_of(reach.name) {
        key_of(reach.name) is some(key) and names.has(key)
      }
    }
  }
}
