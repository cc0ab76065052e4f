// What it means for a basin's places to agree with the office's rows. Only claims use these.
part of basin

// The first reach with this id, in any case, or -1.
pub spec fn reach_called(reaches: [Reach], id: Str) -> Int {
  opaque
  reaches.find_where(reach => key_of(reach.id) == key_of(id)) else -1
}

// Whether `on` can mean just one reach: it's in that one's id cell, or no other has it as a name.
spec fn is_clear(reaches: [Reach], on: Str) -> Bool {
  opaque
  reaches.get(reach_called(reaches, on)) is some(found)
    and (found.has_id or every number, other in reaches {
      number == reach_called(reaches, on) or key_of(other.name) != key_of(on)
    })
}

// Whether no row is put on a reach by a name alone that another reach also has.
spec fn are_ons_clear(reaches: [Reach], features: [Feature]) -> Bool {
  every feature in features { is_clear(reaches, feature.on) } and every reach in reaches {
    if reach.outflow is :bank(on, _, _) | :head(on) { is_clear(reaches, on) }
  }
}

// It's optional so that a proof needn't show that `name_key` returns.
fn key_of(id: Str) -> Text? { unicode.name_key(id) }

// Whether no dam, gauge or town is listed twice.
spec fn are_distinct(features: [Feature]) -> Bool {
  every j in 0..features.size {
    every i in 0..j {
      features[i].kind != features[j].kind or key_of(features[i].id) != key_of(features[j].id)
    }
  }
}

// Whether these are the top of a reach and km 0 of its head reach.
spec fn is_join(reaches: [Reach], lower: Site, upper: Site) -> Bool {
  is_head_of(reaches, upper.reach, lower.reach)
    and reaches.get(lower.reach)?.length == lower.km
    and upper.km == 0
}

pub spec fn are_one_spot(reaches: [Reach], a: Site, b: Site) -> Bool {
  a == b or is_join(reaches, a, b) or is_join(reaches, b, a)
}

pub spec fn listed_site(reaches: [Reach], feature: Feature) -> Site {
  Site { reach: reach_called(reaches, feature.on), km: feature.km }
}

// Whether no two dams are at one spot, as one that's listed under two names would be.
spec fn have_own_sites(reaches: [Reach], features: [Feature]) -> Bool {
  every j in 0..features.size {
    every i in 0..j {
      if features[i].kind == :dam and features[j].kind == :dam {
        not are_one_spot(
          reaches,
          listed_site(reaches, features[i]),
          listed_site(reaches, features[j]),
        )
      }
    }
  }
}

// Whether no two forks of one reach are on one bank.
spec fn have_own_banks(reaches: [Reach]) -> Bool {
  every j in 0..reaches.size {
    every i in 0..j {
      if is_fork(reaches, i) and is_fork(reaches, j) { side_of(reaches, i) != side_of(reaches, j) }
    }
  }
}

// The reach that a tributary enters, and from which bank.
spec fn side_of(reaches: [Reach], number: Int) -> (Int, Bank)? {
  some(:bank(on, _, bank)) = reaches.get(number)?.outflow else return none
  (reach_called(reaches, on), bank)
}

// Whether a reach enters the side of another at its very top, with no head reach carrying on.
pub spec fn is_fork(reaches: [Reach], number: Int) -> Bool {
  reaches.get(number)?.outflow is some(:bank(on, km, _))
    and reaches.get(reach_called(reaches, on))?.length == km
    and every upper in 0..reaches.size { not is_head_of(reaches, upper, reach_called(reaches, on)) }
}

// Whether no reach has two head reaches.
spec fn have_own_heads(reaches: [Reach]) -> Bool {
  every j, upper in reaches {
    every i in 0..j {
      if upper.outflow is :head(on) { not is_head_of(reaches, i, reach_called(reaches, on)) }
    }
  }
}

spec fn is_head_of(reaches: [Reach], upper: Int, lower: Int) -> Bool {
  reaches.get(upper)?.outflow is some(:head(on)) and lower == reach_called(reaches, on)
}

// Whether a place is at `site`, or just across the join if that's the top of a reach.
pub spec fn Place.is_at(self, reaches: [Reach], site: Site) -> Bool {
  @site() == site or is_join(reaches, site, @site())
}

// Whether a place is at the spot and on the bank that its row gives.
pub spec fn is_as_listed(reaches: [Reach], features: [Feature], place: Place) -> Bool {
  reach = reaches.get(place.reach) else return false
  0 <= place.km <= reach.length and match place.role {
    :mouth => place.km == 0
    :feature(number) => features.get(number) is some(feature)
      and place.is_at(reaches, listed_site(reaches, feature))
      and place.listed_on == reach_called(reaches, feature.on)
    :confluence(number, bank) => reaches.get(number)?.outflow is some(:bank(on, km, listed_bank))
      and place.is_at(reaches, Site { reach: reach_called(reaches, on), km })
      and place.listed_on == reach_called(reaches, on)
      and bank == listed_bank
    :head(none) => place.km == reach.length
    :head(some(number)) => reaches.get(number)?.outflow is some(:head(on))
      and place.reach == reach_called(reaches, on)
      and place.listed_on == place.reach
      and place.km == reach.length
  }
}

// Whether `lower` belongs downstream of `upper`, if they're on one reach.
pub spec fn belongs_below(features: [Feature], lower: Place, upper: Place) -> Bool {
  lower.km < upper.km or (lower.km == upper.km and ranks_below(features, lower.role, upper.role))
}

// Whether two places keep the order for one km, if they're for rows on the two sides of a join.
spec fn is_join_in_order(
  reaches: [Reach],
  features: [Feature],
  lower: Place,
  upper: Place,
) -> Bool {
  if is_join(reaches, lower.site(), upper.site()) {
    lower.role is :head(_) or upper.role is :mouth or ranks_below(features, lower.role, upper.role)
  }
}

// At one km, they lie in order of rank, and then of their rows.
pub spec fn ranks_below(features: [Feature], lower: Role, upper: Role) -> Bool {
  precedes(features, lower, rank(features, upper), row_number(upper))
}

spec fn precedes(features: [Feature], role: Role, next_rank: Int, next_row: Int) -> Bool {
  rank(features, role) < next_rank
    or (rank(features, role) == next_rank and row_number(role) < next_row)
}

// A confluence ranks above each kind of feature.
const confluence_rank = 3

spec fn rank(features: [Feature], role: Role) -> Int {
  match role {
    :mouth => -1
    :feature(number) => match features.get(number)?.kind {
      some(:town) | none => 0
      some(:gauge) => 1
      some(:dam) => 2
    }
    :confluence(_, _) => confluence_rank
    :head(_) => confluence_rank + 1
  }
}

spec fn row_number(role: Role) -> Int {
  if role is :feature(number) | :confluence(number, _) { number } else { 0 }
}

// Whether these places are whole reaches, each once, and joined as their rows say.
spec fn is_joined_up(
  reaches: [Reach],
  features: [Feature],
  places: [Place],
  below: [Int],
  mouths: Map<Int, Int>,
) -> Bool {
  below.size == places.size
    and have_own_heads(reaches)
    and every place in places {
      is_as_listed(reaches, features, place) and mouths.has(place.reach)
    }
    and every place in 0..places.size { is_linked(reaches, places, below, place) }
    and are_in_order(features, places)
    and are_joins_in_order(reaches, features, places, places)
    and are_mouths(places, mouths)
}

// Whether water flows from a place to the one before it on its reach, or from a mouth into the
// place where its reach enters.
pub spec fn is_linked(reaches: [Reach], places: [Place], below: [Int], at: Int) -> Bool {
  (some(place), some(next)) = (places.get(at), below.get(at)) else return false
  is_top = places.get(at + 1)?.role is none | some(:mouth)
  is_top == (place.role is :head(_))
    and if place.role is :mouth {
      place.run == 0
        and (next == -1) == (at == outlet)
        and flows_into(reaches, places, place.reach, next)
    } else {
      next == at - 1
        and places.get(next) is some(lower)
        and lower.reach == place.reach
        and place.run.units == place.km.units - lower.km.units
    }
}

// Whether a reach enters at this place, or is the outlet if that's -1.
spec fn flows_into(reaches: [Reach], places: [Place], reach: Int, at: Int) -> Bool {
  if at == -1 { return reaches.get(reach)?.outflow is some(:outlet) }
  entering(places, at) == reach
}

pub spec fn entering(places: [Place], at: Int) -> Int? {
  if places.get(at)?.role is some(:confluence(reach, _)) | some(:head(some(reach))) {
    reach
  } else {
    none
  }
}

// Whether any reach that's to enter at this place has been joined to it.
spec fn is_entered(places: [Place], below: [Int], mouths: Map<Int, Int>, at: Int) -> Bool {
  reach = entering(places, at) else return true
  mouths.get(reach) is some(mouth) and below.get(mouth) == at
}

spec fn are_in_order(features: [Feature], places: [Place]) -> Bool {
  every j in 0..places.size {
    every i in 0..j {
      if places[i].reach == places[j].reach { belongs_below(features, places[i], places[j]) }
    }
  }
}

spec fn are_joins_in_order(
  reaches: [Reach],
  features: [Feature],
  lowers: [Place],
  uppers: [Place],
) -> Bool {
  every lower in lowers {
    every upper in uppers { is_join_in_order(reaches, features, lower, upper) }
  }
}

spec fn are_mouths(places: [Place], mouths: Map<Int, Int>) -> Bool {
  every reach, at in mouths {
    places.get(at) is some(place) and place.role is :mouth and place.reach == reach
  }
    and every at, place in places {
      if place.role is :mouth { mouths.get(place.reach) == at }
    }
}

spec fn has_role(places: [Place], role: Role) -> Bool { places.any(place => place.role == role) }

// Each row of a dam, a gauge or a town has exactly one place, which is where the row says.
pub proof fn feature_has_one_place(basin: Basin, number: Int) {
  require 0 <= number < basin.features.size
  claim basin.places.count(place => place.role == :feature(number)) == 1
  claim every place in basin.places {
    if place.role == :feature(number) {
      place.is_at(basin.reaches, listed_site(basin.reaches, basin.features[number]))
    }
  }

  if basin.places.find_where(place => place.role == :feature(number)) is some(at) {
    prove every other, place in basin.places { other == at or place.role != :feature(number) } by {
      row_has_one_place(basin.reaches, basin.features, basin.places, at, other)
    }
  }
}

// The next tributary above a fork is on the other bank.
pub proof fn forks_differ(basin: Basin, at: Int) {
  claim if basin.places.get(at)?.role is some(:confluence(first, first_bank))
      and basin.places.get(at + 1)?.role is some(:confluence(_, second_bank))
      and is_fork(basin.reaches, first) {
    first_bank != second_bank
  } by {
    prove belongs_below(basin.features, basin.places[at], basin.places[at + 1])
    prove basin.places[at].site() == basin.places[at + 1].site()
    prove basin.places[at].role is :confluence(first, _)
      and basin.places[at + 1].role is :confluence(second, _)
      and second != first
      and is_fork(basin.reaches, second)
  }
}

// On its own reach, water passes just the places that are lower by km, or by the rule for ties.
pub proof fn water_follows_km(basin: Basin, source: Int, point: Int) {
  require 0 <= source < basin.places.size, 0 <= point < basin.places.size
  require basin.places[source].reach == basin.places[point].reach
  decreases source
  claim passes(basin.drainage.below, source, point)
    == (source == point or belongs_below(basin.features, basin.places[point], basin.places[source]))

  prove is_linked(basin.reaches, basin.places, basin.drainage.below, source)

  if point < source { water_follows_km(basin, source - 1, point) }
}

// That rule for ties holds for any two rows at one spot, even on the two sides of a join.
pub proof fn water_follows_rank(basin: Basin, source: Int, point: Int) {
  require 0 <= source < basin.places.size, 0 <= point < basin.places.size, source != point
  require basin.places[source].role is :feature(_) | :confluence(_, _)
  require basin.places[point].role is :feature(_) | :confluence(_, _)
  require are_one_spot(basin.reaches, basin.places[source].site(), basin.places[point].site())
  claim passes(basin.drainage.below, source, point)
    == ranks_below(basin.features, basin.places[point].role, basin.places[source].role)

  (from, to) = (basin.places[source], basin.places[point])
  if from.reach == to.reach {
    is_not_own_head(basin, source)
    water_follows_km(basin, source, point)
  } else if is_join(basin.reaches, to.site(), from.site()) {
    // Across a join, the one on the head reach is upstream, and has the higher rank.
    water_crosses_join(basin, source, point)
  } else {
    water_crosses_join(basin, point, source)
  }
}

// Water gets to any other reach only by way of the place where its own reach enters.
pub proof fn water_leaves_by_mouth(basin: Basin, source: Int, point: Int) {
  require 0 <= source < basin.places.size, 0 <= point < basin.places.size
  require basin.places[source].reach != basin.places[point].reach
  decreases source
  claim basin.mouths.get(basin.places[source].reach) is some(mouth)
    and basin.drainage.below.get(mouth) is some(entry)
    and flows_into(basin.reaches, basin.places, basin.places[source].reach, entry)
    and passes(basin.drainage.below, source, point) == passes(basin.drainage.below, entry, point)

  if basin.places[source].role is not :mouth { water_leaves_by_mouth(basin, source - 1, point) }
}

pub proof fn water_reaches_outlet(basin: Basin, source: Int) {
  require 0 <= source < basin.places.size
  decreases source
  claim passes(basin.drainage.below, source, outlet)

  if source != outlet { water_reaches_outlet(basin, basin.drainage.below[source]) }
}

// A place's own km, plus the km at which each reach below it enters the next.
pub spec fn metres_to_outlet(basin: Basin, at: Int) -> Int {
  decreases at + 1

  place = basin.places.get(at) else return 0
  mouth = basin.mouths.get(place.reach) else return 0
  entry = basin.drainage.below.get(mouth) else return 0
  place.km.units + if 0 <= entry < at { metres_to_outlet(basin, entry) } else { 0 }
}

pub proof fn run_is_distance(basin: Basin, at: Int) {
  require 0 <= at < basin.places.size
  claim basin.places[at].run.units
    == metres_to_outlet(basin, at) - metres_to_outlet(basin, basin.drainage.below[at])

  // A reach's mouth is the first of its places.
  prove basin.mouths[basin.places[at].reach] <= at
}
