// Which other reservoirs fail if one dam does, and how much water gets to each place. That doesn't
// depend on when the water comes, which is worked out afterward.
import bitset { BitSet }
import ./basin { Basin }
import ./listing { Storage }
import ./report { dam_at, storage_at }

pub type Spill {
  pub readonly dam: Int,
  // For each place, the other dams that its water crosses to. It goes by way of their holder.
  pub readonly partners: List<List<Int>>,
  // For each place, the features whose storage is there, and the sum of that. At a barrier, this is
  // all that's in its reservoir, including its own.
  sources: List<BitSet>,
  volumes: List<Storage>,
}

// A feature's storage, on its way to a place.
data Delivery { source: Int, place: Int }

// Ways can part, meet again and go round in a circle, so each reservoir's water is followed by
// itself.
pub fn Spill.new(basin: Basin, dam: Int) -> Spill {
  var spill = Spill {
    dam,
    partners: partners_by_place(basin, dam),
    sources: List.filled(basin.places.size, BitSet()),
    volumes: List.filled(basin.places.size, Storage(0)),
  }

  var pending = List<Delivery>()
  for place, holder in basin.holders {
    if (place == dam or is_barrier(basin, dam, place))
        and basin.places[holder].role is :feature(source) {
      pending.push(Delivery { source, place })
    }
  }

  while pending.pop() is some(Delivery { source, place }) {
    if spill.sources[place].has(source) { continue }
    was_holding = spill.holds(basin, place)
    spill.sources[place].add(source)
    spill.volumes[place] += basin.features[source].storage
    for partner in spill.partners[place] { pending.push(Delivery { source, place: partner }) }

    next = basin.drainage.below[place]
    if next < 0 or spill.holds(basin, place) { continue }
    if was_holding {
      for freed in spill.sources[place].list() {
        pending.push(Delivery { source: freed, place: next })
      }
    } else {
      pending.push(Delivery { source, place: next })
    }
  }

  spill
}

// Whether a place is a dam of another reservoir than `dam`'s, and so either holds or fails.
pub fn is_barrier(basin: Basin, dam: Int, place: Int) -> Bool {
  basin.feature_at(place)?.kind == :dam and basin.holders[place] != basin.holders[dam]
}

fn partners_by_place(basin: Basin, dam: Int) -> List<List<Int>> {
  var partners = List.filled(basin.places.size, List<Int>())
  for place, holder in basin.holders {
    if holder != place and holder != basin.holders[dam] {
      partners[holder].push(place)
      partners[place].push(holder)
    }
  }

  partners
}

// What reaches a barrier's reservoir, without its own storage. Elsewhere it's all that passes.
pub fn Spill.water(self, basin: Basin, place: Int) -> Storage {
  if not is_barrier(basin, @dam, place) { return @volumes[place] }
  @volumes[place] - storage_at(basin, basin.holders[place])
}

pub fn Spill.holds(self, basin: Basin, place: Int) -> Bool {
  is_barrier(basin, @dam, place)
    and @water(basin, place) <= dam_at(basin, basin.holders[place]).spare
}
