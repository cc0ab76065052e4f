// The facts on one dam's sheet.
import unicode
import ./amounts { Km, Storage }
import ./basin { Basin, metres_to_outlet, run_is_distance }
import ./catchment { drains_to }
import ./drainage { passes }
import ./listing { Feature }

// A place downstream, and how far the dam's water flows to get there.
pub data Stop { place: Int, distance: Km }

pub data Report {
  dam: Int,
  path: List<Int>,        // every place from the dam down to the outlet
  catchment: List<Bool>,  // whether each place drains to the dam
  reservoirs: List<Int>,  // the main dams of the other reservoirs in the catchment
  upstream_storage: Storage,
  own_storage: Storage,
  total_storage: Storage,
}

// Returns the places of the basin's dams.
pub fn dams(basin: Basin) -> List<Int> {
  claim every place in 0..basin.places.size {
    result.count_of(place) == if is_dam(basin, place) { 1 } else { 0 }
  }

  var found = List<Int>()
  for place in 0..basin.places.size {
    // Each dam so far has been found once.
    invariant every other: Int {
      found.count_of(other) == Int(other < place and is_dam(basin, other))
    }

    if basin.feature_at(place)?.kind == :dam { found.push(place) }
  }

  found
}

pub fn find_dam(basin: Basin, id: Str) -> Int? {
  key = unicode.name_key(listing.tidied(id))
  dams(basin).first_where(place => unicode.name_key(dam_at(basin, place).id) == key)
}

pub fn dam_at(basin: Basin, place: Int) -> read Feature {
  basin.feature_at(place) else panic("a dam's place has a feature")
}

pub fn Report.new(basin: Basin, dam: Int) -> Report {
  claim result.total_storage.units == range_list(0, basin.places.size).sum(place => {
    if drains_to(basin, place, dam) { cubic_metres(basin, place) } else { 0 }
  })

  claim result.own_storage.units == cubic_metres(basin, basin.main_places[dam])
  claim result.upstream_storage.units == result.total_storage.units - result.own_storage.units
  claim every place in 0..basin.places.size {
    result.reservoirs.count_of(place) == Int(
      is_dam(basin, place)
        and basin.main_places[place] == place
        and place != basin.main_places[dam]
        and drains_to(basin, place, dam)
    )
  }

  // By whichever of its dams a reservoir is reached, it's counted once: as upstream or as the own.
  claim every place, main in basin.main_places {
    if is_dam(basin, place) {
      result.reservoirs.count_of(main) + Int(main == basin.main_places[dam])
        == Int(drains_to(basin, place, dam))
    }
  } by {
    catchment.drains_as_one(basin, place, dam)
  }

  claim every place in 0..basin.places.size {
    result.path.has(place) == passes(basin.drainage.below, dam, place)
  }

  claim result.dam == dam and result.path.first() == dam
  claim every i in 1..result.path.size {
    basin.drainage.below.get(result.path[i - 1]) == result.path[i]
  }

  claim result.catchment.size == basin.places.size
  claim every place, is_inside in result.catchment { is_inside == drains_to(basin, place, dam) }

  is_inside = catchment.of(basin, dam)
  main = basin.main_places[dam]
  var total_storage: Storage = 0
  for done in 0..basin.places.size {
    invariant total_storage.units == range_list(0, done).sum(place => {
      if drains_to(basin, place, dam) { cubic_metres(basin, place) } else { 0 }
    })

    if is_inside[done] { total_storage += storage_at(basin, done) }
  }

  own_storage = storage_at(basin, main)
  Report {
    dam,
    path: basin.drainage.path_from(dam),
    reservoirs: dams(basin).filter(place => {
      is_inside[place] and basin.main_places[place] == place and place != main
    }),
    catchment: is_inside,
    upstream_storage: total_storage - own_storage,
    own_storage,
    total_storage,
  }
}

// Returns the features below the dam, nearest first, and then the outlet.
pub fn Report.chain(self, basin: Basin) -> List<Stop> {
  proved require @path.first() == @dam
  proved require every i in 1..@path.size { basin.drainage.below.get(@path[i - 1]) == @path[i] }
  claim result.map(stop => stop.place) == @path.filter(place => {
    place == 0 or (place != @dam and basin.places.get(place)?.role is some(:feature(_)))
  })

  claim every stop in result {
    stop.distance.units == metres_to_outlet(basin, @dam) - metres_to_outlet(basin, stop.place)
  }

  var stops = List<Stop>(), distance: Km = 0
  for done, place in @path {
    invariant if @path.get(done) is some(next) {
      distance.units == metres_to_outlet(basin, @dam) - metres_to_outlet(basin, next)
    }

    is_listed = place != @dam and basin.feature_at(place) is not none
    if is_listed or place == 0 { stops.push(Stop { place, distance }) }
    distance += basin.places[place].run
    proof run_is_distance(basin, place)
  }

  stops
}

pub fn storage_at(basin: Basin, place: Int) -> Storage { basin.feature_at(place)?.storage else 0 }

pub spec fn is_dam(basin: Basin, place: Int) -> Bool {
  basin.places.get(place)?.role is some(:feature(index)) and basin.features.get(index)?.kind == :dam
}

pub spec fn cubic_metres(basin: Basin, place: Int) -> Int {
  some(:feature(index)) = basin.places.get(place)?.role else return 0
  feature = basin.features.get(index) else return 0
  feature.storage.units
}
