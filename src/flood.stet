// Who is flooded, and how soon, if a dam fails.
import ./basin { Basin }
import ./listing { Pace, Storage }
import ./spill { Spill, is_barrier }
import ./timing { Arrival }

pub table Outcome | word: Str {
  holding         | "holds"
  failing         | "fails"
}

// A dam, a gauge, a town or the outlet that's in a flood.
pub data Hit { place: Int, arrival: Arrival, water: Storage, outcome: Outcome? }

// Returns all that's in the dam's flood, soonest first.
pub fn of(basin: Basin, paces: [Pace], dam: Int) -> List<Hit> {
  spilled = Spill(basin, dam)
  arrivals = timing.arrivals(basin, paces, spilled)
  var hits = List<Hit>()
  for place, found in arrivals {
    arrival = found else continue
    if place == 0 or (place != dam and basin.feature_at(place) is not none) {
      hits.push(Hit {
        place,
        arrival,
        water: spilled.water(basin, place),
        outcome: outcome_at(basin, spilled, place),
      })
    }
  }

  counts = features_below(basin)
  hits.sort_by(hit => {
    line = basin.feature_at(hit.place)?.line else 0
    (hit.arrival.time, hit.place == 0, -counts[hit.place], line)
  })

  hits
}

fn outcome_at(basin: Basin, spilled: Spill, place: Int) -> Outcome? {
  if not is_barrier(basin, spilled.dam, place) { return none }
  if spilled.holds(basin, place) { :holding } else { :failing }
}

// Returns, for each place, how many features are down the streams from it.
fn features_below(basin: Basin) -> List<Int> {
  var counts = List<Int>()
  for next in basin.drainage.below {
    counts.push(if next < 0 { 0 } else { counts[next] + Int(basin.feature_at(next) is not none) })
  }

  counts
}

pub data Headcount { people: i128 = 0, towns_with_no_figure: Int = 0 }

pub fn headcount(basin: Basin, hits: [Hit]) -> Headcount {
  var total = Headcount {}
  for hit in hits {
    if basin.feature_at(hit.place) is some(town) and town.kind == :town {
      if town.people is some(people) {
        total.people += people
      } else {
        total.towns_with_no_figure += 1
      }
    }
  }

  total
}
