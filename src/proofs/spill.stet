// What it means for a spill to count each reservoir's water once, and to lose none of it.
part of spill

pub spec fn is_other_dam(basin: Basin, dam: Int, place: Int) -> Bool {
  is_dam(basin, place) and basin.main_places.get(place) != basin.main_places.get(dam)
}

// In cubic metres.
pub spec fn Spill.inflow(self, basin: Basin, place: Int) -> Int {
  (some(volume), some(main)) = (@volumes.get(place), basin.main_places.get(place)) else return 0
  volume.units - if is_other_dam(basin, @dam, place) { cubic_metres(basin, main) } else { 0 }
}

// That of a dam's reservoir, in cubic metres.
pub spec fn spare_room(basin: Basin, dam: Int) -> Int {
  row = storage_row(basin, dam) else return 0
  main = basin.features.get(row) else return 0
  main.spare.units
}

spec fn storage_row(basin: Basin, dam: Int) -> Int? {
  main = basin.main_places.get(dam) else return none
  if basin.places.get(main)?.role is some(:feature(row)) { row } else { none }
}

pub spec fn Spill.stops_at(self, basin: Basin, place: Int) -> Bool {
  is_other_dam(basin, @dam, place) and @inflow(basin, place) <= spare_room(basin, place)
}

// The sum with one term for each row of the list.
spec fn storage_of(basin: Basin, rows: BitSet) -> Int {
  range_list(0, basin.features.size).sum(row => {
    if rows.has(row) { basin.features[row].storage.units } else { 0 }
  })
}

pub spec fn Spill.counts_each_once(self, basin: Basin) -> Bool {
  @sources.size == basin.places.size
    and @volumes.size == basin.places.size
    and every place, volume in @volumes { volume.units == storage_of(basin, @sources[place]) }
}

spec fn Spill.gets(self, pending: [Delivery], source: Int, place: Int) -> Bool {
  (@sources.get(place) is some(here) and here.has(source))
    or any due in pending { due.source == source and due.place == place }
}

// Whether, of the first `count` places, the named dam and each barrier get their own storage.
spec fn Spill.has_own_water(self, basin: Basin, pending: [Delivery], count: Int) -> Bool {
  every place in 0..count {
    if (place == @dam or is_other_dam(basin, @dam, place))
        and storage_row(basin, place) is some(own) {
      @gets(pending, own, place)
    }
  }
}

// Whether, once `pending` has come, all water has gone on down from every place that doesn't stop
// it.
spec fn Spill.loses_none(self, basin: Basin, pending: [Delivery]) -> Bool {
  every place, next in basin.drainage.below {
    every source in 0..basin.features.size {
      if next >= 0 and not @stops_at(basin, place) and @gets([], source, place) {
        @gets(pending, source, next)
      }
    }
  }
}

// Whether, by then, all water has crossed to each place's partners.
spec fn Spill.pools_water(self, basin: Basin, pending: [Delivery]) -> Bool {
  every place, others in @partners {
    every source in 0..basin.features.size {
      every other in others {
        if @gets([], source, place) { @gets(pending, source, other) }
      }
    }
  }
}

// Whether each barrier and its main dam lead to each other.
spec fn are_partners(basin: Basin, dam: Int, partners: [List<Int>]) -> Bool {
  partners.size == basin.places.size and every place, main in basin.main_places {
    if is_other_dam(basin, dam, place) and main != place {
      partners[place].has(main) and partners[main].has(place)
    }
  }
}

proof fn fills_as_one(basin: Basin, spill: Spill, place: Int) {
  require are_partners(basin, spill.dam, spill.partners), 0 <= place < basin.places.size
  require spill.counts_each_once(basin), spill.pools_water(basin, [])
  claim if is_other_dam(basin, spill.dam, place) {
    spill.inflow(basin, place) == spill.inflow(basin, basin.main_places[place])
  }

  main = basin.main_places[place]
  if is_other_dam(basin, spill.dam, place) {
    prove is_dam(basin, main) and basin.main_places[main] == main
    prove every row in 0..basin.features.size {
      spill.sources[place].has(row) == spill.sources[main].has(row)
    }
  }
}

proof fn adds_one_term(basin: Basin, before: BitSet, after: BitSet, row: Int) {
  require 0 <= row < basin.features.size, not before.has(row)
  require every other in 0..basin.features.size {
    after.has(other) == (other == row or before.has(other))
  }

  claim storage_of(basin, after) == storage_of(basin, before) + basin.features[row].storage.units
}
