// The facts on one dam's sheet.
import ./amounts { Km, Storage }
import ./basin { Basin, metres_to_outlet, run_is_distance }
import ./catchment { drains_to }
import ./dams { cubic_metres, is_dam, storage_at }
import ./drainage { outlet, passes }
import ./stops { is_stop }

// A row of a chain: a place downstream, and how far the dam's water flows to get there.
pub data Stop { place: Int, distance: Km }

pub data Report {
  dam: Int,
  path: List<Int>,        // every place from the dam down to the outlet
  catchment: List<Bool>,  // whether each place drains to the dam
  reservoirs: List<Int>,  // the main dams of the other reservoirs in the catchment
  upstream_storage: Storage,
  own_storage: Storage,
  total_storage: Storage,
}

pub fn Report.new(basin: Basin, dam: Int) -> Report {
  claim result.total_storage.units == range_list(0, basin.places.size).sum(place => {
    if drains_to(basin, place, dam) { cubic_metres(basin, place) } else { 0 }
  })

  claim result.own_storage.units == cubic_metres(basin, basin.main_places[dam])
  claim result.upstream_storage.units == result.total_storage.units - result.own_storage.units
  claim every place in 0..basin.places.size {
    result.reservoirs.count_of(place) == Int(
      is_dam(basin, place)
        and basin.main_places[place] == place
        and place != basin.main_places[dam]
        and drains_to(basin, place, dam)
    )
  }

  // By whichever of its dams a reservoir is reached, it's counted once: as upstream or as the own.
  claim every place, main in basin.main_places {
    if is_dam(basin, place) {
      result.reservoirs.count_of(main) + Int(main == basin.main_places[dam])
        == Int(drains_to(basin, place, dam))
    }
  } by {
    catchment.drains_as_one(basin, place, dam)
  }

  claim every place in 0..basin.places.size {
    result.path.has(place) == passes(basin.drainage.below, dam, place)
  }

  claim result.dam == dam and result.path.first() == dam
  claim every i in 1..result.path.size {
    basin.drainage.below.get(result.path[i - 1]) == result.path[i]
  }

  claim result.catchment.size == basin.places.size
  claim every place, is_inside in result.catchment { is_inside == drains_to(basin, place, dam) }

  is_inside = catchment.of(basin, dam)
  main = basin.main_places[dam]
  var total_storage: Storage = 0
  for done in 0..basin.places.size {
    if is_inside[done] { total_storage += storage_at(basin, done) }
  }

  own_storage = storage_at(basin, main)
  Report {
    dam,
    path: basin.drainage.path_from(dam),
    reservoirs: dams.places(basin).filter(place => {
      is_inside[place] and basin.main_places[place] == place and place != main
    }),
    catchment: is_inside,
    upstream_storage: total_storage - own_storage,
    own_storage,
    total_storage,
  }
}

// Returns the stops below the dam, nearest first.
pub fn Report.chain(self, basin: Basin) -> List<Stop> {
  proved require @path.first() == @dam
  proved require every i in 1..@path.size { basin.drainage.below.get(@path[i - 1]) == @path[i] }
  claim result.map(stop => stop.place) == @path.filter(place => {
    place == outlet or (place != @dam and basin.places.get(place)?.role is some(:feature(_)))
  })

  claim every stop in result {
    stop.distance.units == metres_to_outlet(basin, @dam) - metres_to_outlet(basin, stop.place)
  }

  var chain = List<Stop>(), distance: Km = 0
  for done, place in @path {
    invariant if @path.get(done) is some(next) {
      distance.units == metres_to_outlet(basin, @dam) - metres_to_outlet(basin, next)
    }

    if is_stop(basin, @dam, place) { chain.push(Stop { place, distance }) }
    distance += basin.places[place].run
    proof run_is_distance(basin, place)
  }

  chain
}
