// What it means for a basin's places to agree with the office's rows. Only claims use these.
part of basin

// The first reach with this id, in any case, or -1.
pub spec fn reach_called(reaches: [Reach], id: Str) -> Int {
  opaque
  reaches.find_where(reach => key_of(reach.id) == key_of(id)) else -1
}

// It's optional so that a proof needn't show that `name_key` returns.
fn key_of(id: Str) -> Text? { unicode.name_key(id) }

// Whether a place is on the reach, at the km and on the bank that its row gives.
pub spec fn is_as_listed(reaches: [Reach], features: [Feature], place: Place) -> Bool {
  reach = reaches.get(place.reach) else return false
  0 <= place.km <= reach.length and match place.role {
    :mouth => place.km == 0
    :feature(number) => features.get(number) is some(feature)
      and place.reach == reach_called(reaches, feature.on)
      and place.km == feature.km
    :confluence(number, bank) => reaches.get(number)?.outflow is some(:bank(on, km, listed_bank))
      and place.reach == reach_called(reaches, on)
      and place.km == km
      and bank == listed_bank
    :head(none) => place.km == reach.length
    :head(some(number)) => reaches.get(number)?.outflow is some(:head(on))
      and place.reach == reach_called(reaches, on)
      and place.km == reach.length
  }
}

// Whether `lower` belongs downstream of `upper`, if they're on one reach.
pub spec fn belongs_below(features: [Feature], lower: Place, upper: Place) -> Bool {
  lower.km < upper.km or (lower.km == upper.km and ranks_below(features, lower.role, upper.role))
}

// At one km, they lie in order of rank, and then of their rows.
spec fn ranks_below(features: [Feature], lower: Role, upper: Role) -> Bool {
  precedes(features, lower, rank(features, upper), row_number(upper))
}

spec fn precedes(features: [Feature], role: Role, next_rank: Int, next_row: Int) -> Bool {
  rank(features, role) < next_rank
    or (rank(features, role) == next_rank and row_number(role) < next_row)
}

spec fn rank(features: [Feature], role: Role) -> Int {
  match role {
    :mouth => -1
    :feature(number) => match features.get(number)?.kind {
      some(:town) | none => 0
      some(:gauge) => 1
      some(:dam) => 2
    }
    :confluence(_, _) => 3
    :head(_) => 4
  }
}

spec fn row_number(role: Role) -> Int {
  if role is :feature(number) | :confluence(number, _) { number } else { 0 }
}

// Whether the stops that have been gathered so far are right, in order of rank, and all come before
// this rank and row.
spec fn are_gathered(rows: Listing, stops: [List<Place>], next_rank: Int, next_row: Int) -> Bool {
  stops.size == rows.reaches.size and every reach in 0..stops.size {
    are_gathered_on(rows, reach, stops[reach], next_rank, next_row)
  }
}

spec fn are_gathered_on(
  rows: Listing,
  reach: Int,
  stops: [Place],
  next_rank: Int,
  next_row: Int,
) -> Bool {
  every j in 0..stops.size {
    stops[j].reach == reach
      and is_as_listed(rows.reaches, rows.features, stops[j])
      and stops[j].role is :feature(_) | :confluence(_, _)
      and precedes(rows.features, stops[j].role, next_rank, next_row)
  }
    and every j in 0..stops.size {
      every i in 0..j { ranks_below(rows.features, stops[i].role, stops[j].role) }
    }
}

// Whether these are places of one reach above its mouth, in order up to its head.
spec fn are_stops_of(reaches: [Reach], features: [Feature], reach: Int, stops: [Place]) -> Bool {
  stops.size > 0
    and every j in 0..stops.size {
      stops[j].reach == reach
        and is_as_listed(reaches, features, stops[j])
        and stops[j].role is not :mouth
        and (stops[j].role is :head(_)) == (j == stops.size - 1)
    }
    and every j in 0..stops.size {
      every i in 0..j { belongs_below(features, stops[i], stops[j]) }
    }
}

spec fn has_role(places: [Place], role: Role) -> Bool { places.any(place => place.role == role) }

// Whether a feature is among the stops of the reach that its row names.
spec fn has_stop(reaches: [Reach], features: [Feature], stops: [List<Place>], number: Int) -> Bool {
  feature = features.get(number) else return false
  reach = reach_called(reaches, feature.on)
  0 <= reach < stops.size and has_role(stops[reach], :feature(number))
}
