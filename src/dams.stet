// Finds a basin's dams, and looks up their rows.
import unicode
import ./amounts { Storage }
import ./basin { Basin }
import ./listing { Feature }

// Returns the places of the basin's dams.
pub fn places(basin: Basin) -> List<Int> {
  claim every place in 0..basin.places.size {
    result.count_of(place) == if is_dam(basin, place) { 1 } else { 0 }
  }

  var found = List<Int>()
  for place in 0..basin.places.size {
    // Each dam so far has been found once.
    invariant every other: Int {
      found.count_of(other) == Int(other < place and is_dam(basin, other))
    }

    if basin.feature_at(place)?.kind == :dam { found.push(place) }
  }

  found
}

pub fn find(basin: Basin, id: Str) -> Int? {
  key = unicode.name_key(listing.tidied(id))
  places(basin).first_where(place => unicode.name_key(dam_at(basin, place).id) == key)
}

pub fn dam_at(basin: Basin, place: Int) -> read Feature {
  basin.feature_at(place) else panic("a dam's place has a feature")
}

pub fn storage_at(basin: Basin, place: Int) -> Storage { basin.feature_at(place)?.storage else 0 }

pub spec fn is_dam(basin: Basin, place: Int) -> Bool {
  basin.places.get(place)?.role is some(:feature(index)) and basin.features.get(index)?.kind == :dam
}

pub spec fn cubic_metres(basin: Basin, place: Int) -> Int {
  some(:feature(index)) = basin.places.get(place)?.role else return 0
  feature = basin.features.get(index) else return 0
  feature.storage.units
}
