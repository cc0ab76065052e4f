// Joins the rows of a list into one river system.
import unicode
import ./drainage { Drainage, passes }
import ./listing { Bank, Feature, Kind, Km, Listing, Problem, Reach, Storage, written }

part placement, sharing, proofs/basin

pub type Role =
  | mouth                                   // the downstream end of a reach
  | feature(Int)                            // an index into the basin's features
  | confluence(tributary: Int, bank: Bank)  // where that reach enters this one
  | head(continued_by: Int?)                // the upstream end of a reach

// A point on a reach. `run` is how far it is from the next place downstream. A row at the top of a
// reach may have its place at km 0 of the head reach, which is the same spot.
pub data Place { reach: Int, km: Km, role: Role, run: Km = 0 }

pub data Site { reach: Int, km: Km }

pub fn Place.site(self) -> Site { Site { reach: @reach, km: @km } }

pub type Basin {
  pub readonly reaches: List<Reach>,
  pub readonly features: List<Feature>,
  // These have the same numbers as the drainage's points. A reach's places are consecutive, from
  // its mouth to its head.
  pub readonly places: List<Place>,
  pub readonly drainage: Drainage,
  pub readonly mouths: Map<Int, Int>,  // from a reach to its first place
  // For each feature, the one whose row has its storage or people. It's itself, unless it shares.
  pub readonly main_rows: List<Int>,
  // For each place, that of the dam whose row has its storage. It's itself, unless it's a dam that
  // shares. Water crosses between places with one holder, so no two towns may have the same.
  pub readonly holders: List<Int>,
}
  claim @places.size > 0 and is_joined_up(@reaches, @features, @places, @drainage.below, @mouths)
  claim are_distinct(@features) and have_own_sites(@reaches, @features) and have_own_banks(@reaches)
  claim are_ons_clear(@reaches, @features)
  claim are_main_rows(@features, @main_rows) and are_holders(@features, @places, @holders)
  // No row is left out.
  claim every number in 0..@features.size { has_role(@places, :feature(number)) }
  claim every number in 0..@reaches.size { @mouths.has(number) }
  claim every place in 0..@places.size { is_entered(@places, @drainage.below, @mouths, place) }

pub fn Basin.new(take rows: Listing) -> Basin {
  claim if succeeds {
    result.reaches == (old rows).reaches and result.features == (old rows).features
  }

  check_features_differ(rows.features)
  check_totals_fit(rows)
  outlet = find_outlet(rows.reaches)
  index = ReachIndex(rows.reaches)
  check_sites_differ(index, rows.features)
  check_forks_differ(index)
  stops = stops_by_reach(rows, index)
  network = join(rows, outlet, stops)

  for number, reach in rows.reaches {
    if not network.mouths.has(number) {
      fail Problem {
        line: reach.line,
        message: "water from \"{reach.id}\" goes round in a circle and never reaches the outlet",
      }
    }
  }

  prove every number in 0..rows.features.size { has_role(network.places, :feature(number)) } by {
    stop_is_placed(network, stops, :feature(number))
  }

  main_rows = find_main_rows(rows.features)
  holders = find_holders(rows.features, main_rows, network.places)
  Listing { reaches, features } = take rows
  Network { places, drainage, mouths } = take network
  Basin { reaches, features, places, drainage, mouths, main_rows, holders }
}

pub fn Basin.mouth_of(self, reach: Int) -> Int {
  @mouths.get(reach) else panic("every reach of a basin has a mouth")
}

pub fn Basin.reach_at(self, place: Int) -> read Reach { @reaches[@places[place].reach] }

// The reach that a feature's own row names.
pub fn Basin.listed_reach(self, place: Int) -> read Reach {
  claim @places[place].role is :feature(number)
    and @reaches.get(reach_called(@reaches, @features[number].on)) == result

  feature = @feature_at(place) else panic("only a feature is listed on a reach")
  Place { reach, km, .. } = @places[place]
  @reach_at(if km == feature.km { place } else { @drainage.below[@mouth_of(reach)] })
}

// The reach that another's own row says that it flows into.
pub fn Basin.receiver(self, reach: Int) -> Int {
  claim @reaches[reach].outflow is :bank(on, _, _) | :head(on)
    and result == reach_called(@reaches, on)

  entry = @places[@drainage.below[@mouth_of(reach)]]
  is_across_join = @reaches[reach].outflow is :bank(_, km, _) and km != entry.km
  if is_across_join { @places[@drainage.below[@mouth_of(entry.reach)]].reach } else { entry.reach }
}

pub fn Basin.feature_at(self, place: Int) -> read Feature? {
  :feature(index) = @places[place].role else return none
  @features[index]
}

// The feature whose row has the storage or the people of the one at this place.
pub fn Basin.main_feature_at(self, place: Int) -> read Feature? {
  :feature(index) = @places[place].role else return none
  @features[@main_rows[index]]
}

// What a table's row calls the feature at this place. A further riverfront names its town too.
pub fn Basin.table_name(self, place: Int) -> Text {
  :feature(index) = @places[place].role else panic("only a feature has a name")
  (feature, main) = (@features[index], @features[@main_rows[index]])
  if feature.kind != :town or feature.shares_with is none { return feature.full_name() }
  "{feature.full_name()}, part of {main.full_name()}"
}

// The part of a basin that has been joined to its outlet.
data Network { places: List<Place>, drainage: Drainage, mouths: Map<Int, Int> }

fn join(rows: Listing, outlet: Int, stops: [List<Place>]) -> Network {
  proved require stops.size == rows.reaches.size, rows.reaches.get(outlet)?.outflow is some(:outlet)
  proved require every reach in 0..stops.size {
    are_stops_of(rows.reaches, rows.features, reach, stops[reach])
  }

  proved require are_joins_gathered(rows, stops), have_own_heads(rows.reaches)
  claim result.places.size > 0 and result.follows(rows) and result.has_stops(stops)
  claim every place in 0..result.places.size {
    is_entered(result.places, result.drainage.below, result.mouths, place)
  }

  var network = Network { places: [], drainage: Drainage(), mouths: Map() }
  network.add_reach(rows, outlet, stops[outlet], none)

  // Each reach that's added brings more places to look at.
  var place = 0
  while place < network.places.size {
    invariant 0 <= place <= network.places.size and network.places.size > 0
    invariant network.follows(rows)
    invariant network.has_stops(stops)
    invariant network.has_only_stops(stops)
    invariant every done in 0..place {
      is_entered(network.places, network.drainage.below, network.mouths, done)
    }

    invariant every _, mouth in network.mouths {
      network.drainage.below.get(mouth) is some(entry) and entry < place
    }

    if network.places[place].role is :confluence(reach, _) | :head(some(reach)) {
      proof enters_once(rows, network, place, reach)
      proof joins_in_order(rows, network, stops, reach)
      network.add_reach(rows, reach, stops[reach], place)
    }

    place += 1
  }

  network
}

// Only the claims read `rows`.
fn Network.add_reach(edit self, rows: Listing, reach: Int, stops: [Place], enters_at: Int?) {
  proved require @follows(rows), not @mouths.has(reach)
  proved require are_stops_of(rows.reaches, rows.features, reach, stops)
  proved require flows_into(rows.reaches, @places, reach, enters_at else -1)
  proved require are_joins_in_order(rows.reaches, rows.features, @places, stops)
  proved require are_joins_in_order(rows.reaches, rows.features, stops, @places)
  claim @follows(rows)
  claim @places.size == old @places.size + 1 + stops.size
  claim every p in 0..old @places.size {
    @places[p] == (old @places)[p] and @drainage.below[p] == (old @drainage.below)[p]
  }

  claim every k, stop in stops { @places[old @places.size + 1 + k].role == stop.role }
  claim every p in old @places.size..@places.size {
    @places[p].reach == reach and @places[p].is_among(stops)
  }

  claim @drainage.below[old @places.size] == (enters_at else -1)
  claim every other: Int {
    @mouths.get(other) == if other == reach { old @places.size } else { (old @mouths).get(other) }
  }

  var last = @drainage.add(enters_at)
  spec mouth = last
  @mouths[reach] = last
  @places.push(Place { reach, km: 0, role: :mouth })
  for done, stop in stops {
    invariant last == mouth + done and @places.size == last + 1 and @drainage.below.size == last + 1

    invariant every p in mouth + 1..@places.size {
      @places[p].reach == reach
        and @places[p].km == stops[p - mouth - 1].km
        and @places[p].role == stops[p - mouth - 1].role
        and @places[p].run.units == @places[p].km.units - @places[p - 1].km.units
        and @drainage.below[p] == p - 1
    }

    @places.push(Place { ..stop, run: stop.km - @places[last].km })
    last = @drainage.add(last)
  }
}

// Returns each reach's places above its mouth, going upstream.
fn stops_by_reach(rows: Listing, index: ReachIndex) -> List<List<Place>> {
  proved require index.reaches == rows.reaches
  claim if succeeds {
    result.size == rows.reaches.size and are_joins_gathered(rows, result)
  }

  claim if succeeds {
    every reach in 0..result.size {
      are_stops_of(rows.reaches, rows.features, reach, result[reach])
    }
  }

  claim if succeeds {
    every n in 0..rows.features.size { has_stop(result, :feature(n)) }
  }

  claim if succeeds { are_ons_clear(rows.reaches, rows.features) }

  var stops = List.filled(rows.reaches.size, List<Place>())

  // The sort below is stable, so at one km, places stay in the order that they're added here.
  for kind_rank, kind in Kind.all {
    invariant are_gathered(rows, stops, kind_rank, 0)
    invariant every n in 0..rows.features.size {
      if Int(rows.features[n].kind) < kind_rank {
        has_stop(stops, :feature(n)) and is_clear(rows.reaches, rows.features[n].on)
      }
    }

    for number, feature in rows.features {
      invariant are_gathered(rows, stops, kind_rank, number)
      invariant every n in 0..rows.features.size {
        if Int(rows.features[n].kind) < kind_rank
            or (rows.features[n].kind == kind and n < number) {
          has_stop(stops, :feature(n)) and is_clear(rows.reaches, rows.features[n].on)
        }
      }

      if feature.kind != kind { continue }
      reach = index.locate(feature.on, feature.km, feature.line)
      add_stop(edit stops, rows, index, Place { reach, km: feature.km, role: :feature(number) })
    }
  }

  for number, upper in rows.reaches {
    invariant are_gathered(rows, stops, 3, number)
    invariant every n in 0..rows.features.size { has_stop(stops, :feature(n)) }
    invariant every seen in 0..number {
      if rows.reaches[seen].outflow is :bank(on, _, _) { is_clear(rows.reaches, on) }
    }

    :bank(on, km, bank) = upper.outflow else continue
    reach = index.locate(on, km, upper.line)
    add_stop(edit stops, rows, index, Place { reach, km, role: :confluence(number, bank) })
  }

  for reach, row in rows.reaches {
    invariant stops.size == rows.reaches.size and are_joins_gathered(rows, stops)
    invariant every r in 0..reach { are_stops_of(rows.reaches, rows.features, r, stops[r]) }
    invariant every r in reach..stops.size {
      are_gathered_on(rows, r, stops[r], 3, rows.reaches.size)
    }

    invariant every n in 0..rows.features.size { has_stop(stops, :feature(n)) }

    stops[reach].sort_by(stop => stop.km)
    stops[reach].push(Place { reach, km: row.length, role: :head(index.heads.get(reach)) })
  }

  stops
}

// Puts a stop above those that are at its spot already, some of which may be on a head reach. Only
// the claims read `rows`.
fn add_stop(edit stops: List<List<Place>>, rows: Listing, index: ReachIndex, stop: Place) {
  proved require index.reaches == rows.reaches, stop.role is :feature(_) | :confluence(_, _)
  proved require is_as_listed(rows.reaches, rows.features, stop)
  proved require are_gathered(rows, stops, rank(rows.features, stop.role), row_number(stop.role))
  claim are_gathered(rows, stops, rank(rows.features, stop.role), row_number(stop.role) + 1)
  claim has_stop(stops, stop.role)
  claim every role: Role {
    if has_stop(old stops, role) { has_stop(stops, role) }
  }

  spot = index.spot(stop.site())
  if spot != stop.site() and stops[spot.reach].any(other => other.km == spot.km) {
    stops[spot.reach].push(Place { ..stop, reach: spot.reach, km: spot.km })
  } else {
    stops[stop.reach].push(stop)
  }
}

// Finds the reach that an `on` means. `shared_names` are those that several reaches have.
type ReachNames { reaches: [Reach], by_id: Map<Text, Int>, shared_names: Set<Text> }
  claim every key, number in @by_id {
    0 <= number < @reaches.size and key_of(@reaches[number].id) == key
  }
  claim every number, reach in @reaches {
    key_of(reach.id) is some(key) and @by_id.get(key) == number
  }
  claim has_shared_names(@reaches, @shared_names, @reaches.size)

fn ReachNames.new(reaches: [Reach]) -> ReachNames {
  claim if succeeds { result.reaches == reaches }

  var by_id = Map<Text, Int>()
  for number, reach in reaches {
    if by_id.put(unicode.name_key(reach.id), number) is some(other) {
      fail listed_twice("reach", reach.id, reaches[other].line, reach.line)
    }
  }

  ReachNames { reaches, by_id, shared_names: find_shared_names(reaches) }
}

fn find_shared_names(reaches: [Reach]) -> Set<Text> {
  claim has_shared_names(reaches, result, reaches.size)

  var names = Set<Text>(), shared_names = Set<Text>()
  for done, reach in reaches {
    invariant every seen in 0..done { key_of(reaches[seen].name) is some(key) and names.has(key) }

    key = unicode.name_key(reach.name)
    if not names.add(key) { shared_names.add(key) }
  }

  shared_names
}

fn ReachNames.find(self, on: Str, line: Int) -> Int {
  claim if succeeds {
    0 <= result < @reaches.size and result == reach_called(@reaches, on)
  }

  claim if succeeds { is_clear(@reaches, on) }

  key = unicode.name_key(on)
  found = @by_id.get(key)
  is_in_id_cell = found is some(number) and @reaches[number].has_id
  if @shared_names.has(key) and not is_in_id_cell {
    fail Problem {
      line,
      message: "several reaches are called \"{on}\". Give each an id, and use it in on",
    }
  }

  reach = found else fail Problem { line, message: "there is no reach \"{on}\"" }
  reach
}

// `heads` leads from a reach to the one that carries on from its top.
type ReachIndex { reaches: [Reach], names: ReachNames, heads: Map<Int, Int> }
  claim @names.reaches == @reaches
  claim are_heads(@reaches, @heads, @reaches.size)
  claim every reach in @reaches {
    if reach.outflow is :head(on) { is_clear(@reaches, on) }
  }

fn ReachIndex.new(reaches: [Reach]) -> ReachIndex {
  claim if succeeds { result.reaches == reaches }

  names = ReachNames(reaches)
  var heads = Map<Int, Int>()
  for number, upper in reaches {
    :head(on) = upper.outflow else continue
    lower = names.find(on, upper.line)
    if heads.put(lower, number) is some(other) {
      fail Problem {
        line: upper.line,
        message: "line {reaches[other].line} already enters at the head of \"{on}\", "
          + "so give this reach a km and a bank",
      }
    }
  }

  ReachIndex { reaches, names, heads }
}

// Finds the reach that the row at `line` names, and checks that it's at least `km` long.
fn ReachIndex.locate(self, id: Str, km: Km, line: Int) -> Int {
  claim if succeeds {
    result == reach_called(@reaches, id) and is_clear(@reaches, id)
  }

  claim if succeeds {
    0 <= result < @reaches.size and km <= @reaches[result].length
  }

  reach = @names.find(id, line)
  length = @reaches[reach].length
  if km > length {
    fail Problem {
      line,
      message: "km {written(km)} isn't on \"{id}\", which is {written(length)} km long",
    }
  }

  reach
}

// Gives each spot one name. The top of a reach goes by km 0 of its head reach, if it has one.
fn ReachIndex.spot(self, site: Site) -> Site {
  if @reaches.get(site.reach)?.length == site.km and @heads.get(site.reach) is some(upper) {
    return Site { reach: upper, km: 0 }
  }

  site
}

fn find_outlet(reaches: [Reach]) -> Int {
  outlet = reaches.find_where(reach => reach.outflow is :outlet)
    else fail Problem { line: 1, message: "there is no outlet, a reach that isn't on another" }
  if reaches[outlet + 1..].first_where(reach => reach.outflow is :outlet) is some(second) {
    fail Problem {
      line: second.line,
      message: "\"{second.id}\" isn't on another reach, but \"{reaches[outlet].id}\" is the outlet",
    }
  }

  outlet
}

// A dam that's listed twice would have its reservoir counted twice.
fn check_features_differ(features: [Feature]) {
  claim if succeeds { are_distinct(features) }

  var lines_by_id = Map<(Kind, Text), Int>()
  for done, feature in features {
    invariant are_distinct(features[..done])
    invariant every seen in features[..done] {
      key_of(seen.id) is some(key) and lines_by_id.has((seen.kind, key))
    }

    line = feature.line
    if lines_by_id.put((feature.kind, unicode.name_key(feature.id)), line) is some(first) {
      fail listed_twice(feature.kind.name, feature.id, first, line)
    }
  }
}

// So would one that's listed under two names.
fn check_sites_differ(index: ReachIndex, features: [Feature]) {
  claim if succeeds { have_own_sites(index.reaches, features) }

  var dams = Map<Site, Int>()
  for number, dam in features {
    invariant every seen in 0..number {
      if features[seen].kind == :dam {
        dams.get(index.spot(listed_site(index.reaches, features[seen]))) == seen
      }
    }

    if dam.kind != :dam { continue }
    reach = index.locate(dam.on, dam.km, dam.line)
    if dams.put(index.spot(Site { reach, km: dam.km }), number) is some(other) {
      first = features[other]
      spot = if first.km == dam.km { "km of this reach" } else { "join of two reaches" }
      fail Problem { line: dam.line, message: "line {first.line} already has a dam at this {spot}" }
    }
  }
}

// Forks have no river above them to be on a bank of, so one is left only if the other is right.
fn check_forks_differ(index: ReachIndex) {
  claim if succeeds { have_own_banks(index.reaches) }

  reaches = index.reaches
  var forks = Map<(Int, Bank), Int>()
  for number, fork in reaches {
    invariant every seen in 0..number {
      if is_fork(reaches, seen) {
        side_of(reaches, seen) is some(side) and forks.get(side) == seen
      }
    }

    :bank(on, km, bank) = fork.outflow else continue
    reach = index.locate(on, km, fork.line)
    if km < reaches[reach].length or index.heads.has(reach) { continue }
    if forks.put((reach, bank), number) is some(first) {
      fail Problem {
        line: fork.line,
        message: "line {reaches[first].line} already enters the very top of \"{on}\" from the {bank}, "
          + "so give one of them head or {bank.opposite()} as its bank",
      }
    }
  }
}

fn listed_twice(kind: Str, id: Str, first: Int, line: Int) -> Problem {
  Problem {
    line,
    message: "line {first} already has a {kind} \"{id}\". If this is another, give it its own id",
  }
}

// No amount is negative, so if the whole basin's totals fit then so does any part's.
fn check_totals_fit(rows: Listing) {
  var length: Km = 0, storage: Storage = 0
  for reach in rows.reaches {
    length = length.checked_add(reach.length)
      else fail Problem { line: reach.line, message: "the lengths are too large to add up" }
  }

  for feature in rows.features {
    storage = storage.checked_add(feature.storage)
      else fail Problem { line: feature.line, message: "the storage is too large to add up" }
  }
}
