// One river system, made from the rows of a list. This file has the basin itself, and its parts
// build it.
import unicode
import ./amounts { Km, Storage, written }
import ./drainage { Drainage, outlet, passes }
import ./listing { Bank, Feature, Kind, Listing, Problem, Reach }

part checks, joining, placement, reach_index, sharing, proofs/basin

pub type Role =
  | mouth                                   // the downstream end of a reach
  | feature(Int)                            // an index into the basin's features
  | confluence(tributary: Int, bank: Bank)  // where that reach enters this one
  | head(continued_by: Int?)                // the upstream end of a reach

// A point on a reach. A row at the top of a reach may have its place at km 0 of the head reach,
// which is the same spot. Only then does `listed_on` differ from `reach`.
pub data Place {
  reach: Int,
  km: Km,
  role: Role,
  listed_on: Int,  // the reach that the row of a feature or an entering reach is `on`
  run: Km = 0,     // how far it is from the next place downstream
}

fn Place.new(reach: Int, km: Km, role: Role) -> Place {
  Place { reach, km, role, listed_on: reach }
}

pub data Site { reach: Int, km: Km }

pub fn Place.site(self) -> Site { Site { reach: @reach, km: @km } }

pub type Basin {
  pub readonly reaches: List<Reach>,
  pub readonly features: List<Feature>,
  // These have the same numbers as the drainage's points. A reach's places are consecutive, from
  // its mouth to its head.
  pub readonly places: List<Place>,
  pub readonly drainage: Drainage,
  pub readonly mouths: Map<Int, Int>,  // from a reach to its first place
  // For each place, that of the feature whose row has its storage or its people. It's itself,
  // unless its row has a `shares_with`.
  pub readonly main_places: List<Int>,
}
  claim @places.size > 0 and is_joined_up(@reaches, @features, @places, @drainage.below, @mouths)
  claim are_distinct(@features) and have_own_sites(@reaches, @features) and have_own_banks(@reaches)
  claim are_ons_clear(@reaches, @features)
  claim are_main_places(@features, @places, @main_places)
  // No row is left out.
  claim every number in 0..@features.size { has_role(@places, :feature(number)) }
  claim every number in 0..@reaches.size { @mouths.has(number) }
  claim every place in 0..@places.size { is_entered(@places, @drainage.below, @mouths, place) }

pub fn Basin.new(take rows: Listing) -> Basin {
  claim if succeeds {
    result.reaches == (old rows).reaches and result.features == (old rows).features
  }

  check_features_differ(rows.features)
  check_totals_fit(rows)
  outlet_reach = find_outlet_reach(rows.reaches)
  index = ReachIndex(rows.reaches)
  check_sites_differ(index, rows.features)
  check_forks_differ(index)
  gathered = gather_places(rows, index)
  network = join(rows, outlet_reach, gathered)
  check_all_are_joined(rows.reaches, network.mouths)

  prove every number in 0..rows.features.size { has_role(network.places, :feature(number)) }

  main_places = find_main_places(rows.features, network.places)
  Listing { reaches, features } = take rows
  Network { places, drainage, mouths } = take network
  Basin { reaches, features, places, drainage, mouths, main_places }
}

pub fn Basin.mouth_of(self, reach: Int) -> Int {
  @mouths.get(reach) else panic("every reach of a basin has a mouth")
}

pub fn Basin.reach_at(self, place: Int) -> read Reach { @reaches[@places[place].reach] }

// The reach that leaves the basin.
pub fn Basin.outlet_reach(self) -> read Reach { @reach_at(outlet) }

// The reach that a feature's own row names.
pub fn Basin.listed_reach(self, place: Int) -> read Reach {
  claim @places[place].role is :feature(number)
    and @reaches.get(reach_called(@reaches, @features[number].on)) == result

  :feature(_) = @places[place].role else panic("only a feature is listed on a reach")
  @reaches[@places[place].listed_on]
}

// The reach that another's own row says that it flows into.
pub fn Basin.receiver(self, reach: Int) -> Int {
  claim @reaches[reach].outflow is :bank(on, _, _) | :head(on)
    and result == reach_called(@reaches, on)

  @places[@drainage.below[@mouth_of(reach)]].listed_on
}

pub fn Basin.feature_at(self, place: Int) -> read Feature? {
  :feature(index) = @places[place].role else return none
  @features[index]
}

// The feature whose row has the storage or the people of the one at this place.
pub fn Basin.main_feature_at(self, place: Int) -> read Feature? { @feature_at(@main_places[place]) }
