// How soon a flood gets to each place, and how far it has run by then.
import ./basin { Basin }
import ./listing { Km, Pace }
import ./spill { Spill }

// Returns each reach's pace, or none if the outlet's has none.
pub fn paces(basin: Basin) -> List<Pace>? {
  var by_reach = List.filled(basin.reaches.size, try basin.reach_at(0).pace)

  // A reach's mouth comes after that of the one that it flows into.
  for place in basin.places[1..] {
    if place.role is not :mouth { continue }
    by_reach[place.reach] =
      basin.reaches[place.reach].pace else by_reach[basin.receiver(place.reach)]
  }

  by_reach
}

// `time` is in millionths of a minute, since a pace and a km each have three decimals. The lesser
// of two arrivals is the quicker, or else the shorter.
pub data Arrival { time: i128, distance: Km }

pub Arrival is Ordered

pub fn Arrival.whole_minutes(self) -> i128 { @time.floor_div(1_000_000) }

fn Arrival.after(self, run: Km, pace: Pace) -> Arrival {
  Arrival { time: @time + i128(run.units) * pace.units, distance: @distance + run }
}

// Returns each place's first arrival, or none if the flood neither reaches it nor makes it fail.
pub fn arrivals(basin: Basin, paces: [Pace], spill: Spill) -> List<Arrival?> {
  var found = List<Arrival?>.filled(basin.places.size, none), pending = Heap<(Arrival, Int)>()
  pending.push((Arrival { time: 0, distance: 0 }, spill.dam), (a, b) => a < b)
  while pending.pop((a, b) => a < b) is some((arrival, place)) {
    if found[place] is some(first) and first <= arrival { continue }
    found[place] = arrival
    if spill.holds(basin, place) { continue }

    for partner in spill.partners[place] { pending.push((arrival, partner), (a, b) => a < b) }
    next = basin.drainage.below[place]
    if next >= 0 {
      stretch = basin.places[place]
      pending.push((arrival.after(stretch.run, paces[stretch.reach]), next), (a, b) => a < b)
    }
  }

  found
}
