// Which other reservoirs fail if one dam does, and how much water gets to each place. That doesn't
// depend on when the water comes, which is worked out afterward.
import bitset { BitSet }
import ./amounts { Storage }
import ./basin { Basin }
import ./dams { cubic_metres, dam_at, is_dam, storage_at }

part proofs/spill

pub type Spill {
  pub readonly dam: Int,
  // For each place, the other dams that its water crosses to. It goes by way of their main dam.
  pub readonly partners: List<List<Int>>,
  // For each place, the features whose storage is there, and the sum of that. At a barrier, this is
  // all that's in its reservoir, including its own.
  sources: List<BitSet>,
  volumes: List<Storage>,
}

// A feature's storage, on its way to a place.
data Delivery { source: Int, place: Int }

// Ways can part, meet again and go round in a circle, so each reservoir's water is followed by
// itself.
pub fn Spill.new(basin: Basin, dam: Int) -> Spill {
  claim result.dam == dam and result.counts_each_once(basin)
  claim result.has_own_water(basin, [], basin.places.size) and result.loses_none(basin, [])

  // All the dams of a reservoir have the same water, so they hold or fail together.
  claim every place, main in basin.main_places {
    if is_other_dam(basin, dam, place) { result.inflow(basin, place) == result.inflow(basin, main) }
  } by {
    fills_as_one(basin, result, place)
  }

  var spill = Spill {
    dam,
    partners: partners_by_place(basin, dam),
    sources: List.filled(basin.places.size, BitSet()),
    volumes: List.filled(basin.places.size, Storage(0)),
  }

  var pending = List<Delivery>()
  for place, main in basin.main_places {
    invariant spill.has_own_water(basin, pending, place)

    if (place == dam or is_barrier(basin, dam, place))
        and basin.places[main].role is :feature(source) {
      pending.push(Delivery { source, place })
    }
  }

  while pending.pop() is some(Delivery { source, place }) {
    invariant spill.dam == dam and spill.counts_each_once(basin)
    invariant spill.has_own_water(basin, pending, basin.places.size)
    invariant spill.loses_none(basin, pending)
    invariant spill.pools_water(basin, pending)

    if not spill.sources[place].has(source) { spill.receive(basin, source, place, edit pending) }
  }

  spill
}

// Adds a feature's storage to a place, and sends on what doesn't stay there.
fn Spill.receive(edit self, basin: Basin, source: Int, place: Int, edit pending: List<Delivery>) {
  proved require @counts_each_once(basin), not @gets([], source, place)
  claim @counts_each_once(basin)
  claim every at in 0..basin.places.size {
    every row in 0..basin.features.size {
      @gets([], row, at) == ((old self).gets([], row, at) or (at == place and row == source))
    }
  }

  claim every at in 0..basin.places.size {
    at == place or @stops_at(basin, at) == (old self).stops_at(basin, at)
  }

  claim every due in old pending { pending.has(due) }
  claim every partner in @partners[place] { @gets(pending, source, partner) }
  claim if basin.drainage.below[place] >= 0 and not @stops_at(basin, place) {
    every row in 0..basin.features.size {
      if row == source or ((old self).stops_at(basin, place) and @gets([], row, place)) {
        @gets(pending, row, basin.drainage.below[place])
      }
    }
  }

  was_holding = @holds(basin, place)
  spec before = @sources[place]
  @sources[place].add(source)
  @volumes[place] += basin.features[source].storage
  proof adds_one_term(basin, before, @sources[place], source)
  for partner in @partners[place] { pending.push(Delivery { source, place: partner }) }

  next = basin.drainage.below[place]
  if next < 0 or @holds(basin, place) { return }
  if was_holding {
    for freed in @sources[place].list() { pending.push(Delivery { source: freed, place: next }) }
  } else {
    pending.push(Delivery { source, place: next })
  }
}

// Whether a place is a dam of another reservoir than `dam`'s, and so either holds or fails.
pub fn is_barrier(basin: Basin, dam: Int, place: Int) -> Bool {
  claim result == is_other_dam(basin, dam, place)

  basin.feature_at(place)?.kind == :dam and basin.main_places[place] != basin.main_places[dam]
}

fn partners_by_place(basin: Basin, dam: Int) -> List<List<Int>> {
  claim are_partners(basin, dam, result)

  var partners = List.filled(basin.places.size, List<Int>())
  for place, main in basin.main_places {
    if main != place and is_barrier(basin, dam, place) {
      partners[main].push(place)
      partners[place].push(main)
    }
  }

  partners
}

// What reaches a barrier's reservoir, without its own storage. Elsewhere it's all that passes.
pub fn Spill.water(self, basin: Basin, place: Int) -> Storage {
  claim result.units == @inflow(basin, place)

  if not is_barrier(basin, @dam, place) { return @volumes[place] }
  @volumes[place] - storage_at(basin, basin.main_places[place])
}

pub fn Spill.holds(self, basin: Basin, place: Int) -> Bool {
  claim result == @stops_at(basin, place)

  is_barrier(basin, @dam, place)
    and @water(basin, place) <= dam_at(basin, basin.main_places[place]).spare
}
