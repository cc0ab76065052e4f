// How soon a flood gets to each place, and how far it has run by then.
import ./amounts { Km, Pace }
import ./basin { Basin }
import ./drainage { outlet }
import ./spill { Spill }

// Returns each reach's pace, or none if the outlet's has none.
pub fn paces(basin: Basin) -> List<Pace>? {
  var by_reach = List.filled(basin.reaches.size, try basin.outlet_reach().pace)

  // A reach's mouth comes after that of the one that it flows into.
  for place in basin.places[outlet + 1..] {
    if place.role is not :mouth { continue }
    by_reach[place.reach] =
      basin.reaches[place.reach].pace else by_reach[basin.receiver(place.reach)]
  }

  by_reach
}

// `time` is in millionths of a minute, since a pace and a km each have three decimals. The lesser
// of two arrivals is the quicker, or else the shorter.
pub data Arrival { time: i128, distance: Km }

pub Arrival is Ordered

pub fn Arrival.whole_minutes(self) -> i128 { @time.floor_div(1_000_000) }

fn Arrival.after(self, run: Km, pace: Pace) -> Arrival {
  Arrival { time: @time + i128(run.units) * pace.units, distance: @distance + run }
}

// Returns each place's first arrival, or none if the flood neither reaches it nor makes it fail.
pub fn arrivals(basin: Basin, paces: [Pace], spill: Spill) -> List<Arrival?> {
  claim result.size == basin.places.size and is_due(result, [], spill.dam, 0)
  claim are_never_late(basin, paces, spill, result, [])

  var found = List<Arrival?>.filled(basin.places.size, none), pending = Heap<(Arrival, Int)>()
  schedule(edit pending, Arrival { time: 0, distance: 0 }, spill.dam)
  while pending.pop((a, b) => a < b) is some((arrival, place)) {
    invariant found.size == basin.places.size and is_due(found, pending.items(), spill.dam, 0)
    invariant are_never_late(basin, paces, spill, found, pending.items())

    if found[place] is some(first) and first <= arrival { continue }
    found[place] = arrival
    if not spill.holds(basin, place) { go_on(basin, paces, spill, place, arrival, edit pending) }
  }

  found
}

// Sends a flood across a reservoir that fails, and down the stream.
fn go_on(
  basin: Basin,
  paces: [Pace],
  spill: Spill,
  place: Int,
  arrival: Arrival,
  edit pending: Heap<(Arrival, Int)>,
) {
  claim every due in old pending.items() { pending.items().has(due) }
  claim if basin.drainage.below[place] >= 0 {
    is_due(
      [],
      pending.items(),
      basin.drainage.below[place],
      arrival.time + time_below(basin, paces, place),
    )
  }

  for partner in spill.partners[place] { schedule(edit pending, arrival, partner) }
  next = basin.drainage.below[place]
  if next >= 0 {
    stretch = basin.places[place]
    schedule(edit pending, arrival.after(stretch.run, paces[stretch.reach]), next)
  }
}

fn schedule(edit pending: Heap<(Arrival, Int)>, arrival: Arrival, place: Int) {
  claim pending.items().has((arrival, place))
  claim every due in old pending.items() { pending.items().has(due) }

  pending.push((arrival, place), (a, b) => a < b)
}

// Whether the flood gets to a place by `time`.
pub spec fn is_due(found: [Arrival?], pending: [(Arrival, Int)], place: Int, time: Int) -> Bool {
  (0 <= place < found.size and found[place] is some(arrival) and arrival.time <= time)
    or any due in pending { due.1 == place and due.0.time <= time }
}

// How long the stretch just below a place takes.
pub spec fn time_below(basin: Basin, paces: [Pace], place: Int) -> Int {
  stretch = basin.places.get(place) else return 0
  pace = paces.get(stretch.reach) else return 0
  stretch.run.units * pace.units
}

// Whether the flood goes on, with no delay, from each place that it gets to and that doesn't stop
// it.
pub spec fn are_never_late(
  basin: Basin,
  paces: [Pace],
  spill: Spill,
  found: [Arrival?],
  pending: [(Arrival, Int)],
) -> Bool {
  every place in 0..found.size {
    if found[place] is some(arrival)
        and not spill.stops_at(basin, place)
        and basin.drainage.below.get(place) is some(next)
        and next >= 0 {
      is_due(found, pending, next, arrival.time + time_below(basin, paces, place))
    }
  }
}
