// Who is flooded, and how soon, if a dam fails.
import ./amounts { Pace, Storage }
import ./basin { Basin, feature_called }
import ./drainage { outlet, passes }
import ./spill { Spill, is_barrier, is_other_dam, spare_room }
import ./stops { is_stop }
import ./timing { Arrival }

part proofs/flood

pub table Outcome | word: Str {
  holding         | "holds"
  failing         | "fails"
}

// A dam, a gauge, a town or the outlet that's in a flood.
pub data Hit { place: Int, arrival: Arrival, water: Storage, people: Int?, outcome: Outcome? }

// Returns all that's in the dam's flood, soonest first.
pub fn of(basin: Basin, paces: [Pace], dam: Int) -> List<Hit> {
  claim every place in 0..basin.places.size { rows_for(result, place) <= 1 }

  claim every place in 0..basin.places.size { is_listed_unless_held(basin, dam, result, place) }
  claim every hit in result { is_as_spilled(basin, Spill(basin, dam), hit) }

  // Any riverfront of a town has that town's people.
  claim every hit in result { hit.people == people_at(basin, hit.place) }

  spilled = Spill(basin, dam)
  arrivals = timing.arrivals(basin, paces, spilled)
  counts = features_below(basin)
  hits = hits_by_place(basin, spilled, arrivals).sorted_by(hit => {
    line = basin.feature_at(hit.place)?.line else 0
    (hit.arrival.time, hit.place == outlet, -counts[hit.place], line)
  })

  prove every place in 0..basin.places.size { is_listed_unless_held(basin, dam, hits, place) } by {
    lists_until_held(basin, paces, spilled, arrivals, hits, dam, place)
  }

  hits
}

fn hits_by_place(basin: Basin, spilled: Spill, arrivals: [Arrival?]) -> List<Hit> {
  claim are_rows_of(basin, spilled, arrivals, result)
  claim every hit in result { hit.people == people_at(basin, hit.place) }

  var hits = List<Hit>()
  for place, found in arrivals {
    invariant every other in 0..arrivals.size {
      rows_for(hits, other) == Int(
        other < place and arrivals[other] is not none and may_have_row(basin, spilled.dam, other)
      )
    }

    arrival = found else continue
    if is_stop(basin, spilled.dam, place) {
      hits.push(Hit {
        place,
        arrival,
        water: spilled.water(basin, place),
        people: basin.main_feature_at(place)?.people,
        outcome: outcome_at(basin, spilled, place),
      })
    }
  }

  hits
}

fn outcome_at(basin: Basin, spilled: Spill, place: Int) -> Outcome? {
  if not is_barrier(basin, spilled.dam, place) { return none }
  if spilled.holds(basin, place) { :holding } else { :failing }
}

// Returns, for each place, how many features are down the streams from it.
fn features_below(basin: Basin) -> List<Int> {
  var counts = List<Int>()
  for next in basin.drainage.below {
    counts.push(if next < 0 { 0 } else { counts[next] + Int(basin.feature_at(next) is not none) })
  }

  counts
}

pub data Headcount {
  people: i128 = 0,
  towns_with_no_figure: Int = 0,
  repeats_a_town: Bool = false,  // whether two rows are one town, so `people` isn't the rows' sum
}

// A town counts once, however many of its riverfronts are flooded.
pub fn headcount(basin: Basin, hits: [Hit]) -> Headcount {
  claim result.people == range_list(0, basin.features.size).sum(row => {
    if is_town_flooded(basin, hits, row) { basin.features[row].people else 0 } else { 0 }
  })

  claim result.towns_with_no_figure == range_list(0, basin.features.size).count(row => {
    is_town_flooded(basin, hits, row) and basin.features[row].people is none
  })

  riverfronts = flooded_riverfronts(basin, hits)
  var total = Headcount {}
  for row, town in basin.features {
    if riverfronts[row] == 0 { continue }
    if riverfronts[row] > 1 { total.repeats_a_town = true }
    if town.people is some(people) {
      total.people += people
    } else {
      total.towns_with_no_figure += 1
    }
  }

  total
}

// Returns, for each feature, how many flooded riverfronts have it as their main row.
fn flooded_riverfronts(basin: Basin, hits: [Hit]) -> List<Int> {
  claim result.size == basin.features.size
  claim every row in 0..result.size { (result[row] != 0) == is_town_flooded(basin, hits, row) }

  var counts = List.filled(basin.features.size, 0)
  for hit in hits {
    main = basin.main_places[hit.place]
    if basin.places[main].role is :feature(row) and basin.features[row].kind == :town {
      counts[row] += 1
    }
  }

  counts
}
