// Finds the dams that hold back one reservoir. Its holder is the one whose row has the storage.
part of basin

// The first dam with this id, in any case, or -1.
spec fn dam_called(features: [Feature], id: Str) -> Int {
  opaque
  features.find_where(dam => dam.kind == :dam and key_of(dam.id) == key_of(id)) else -1
}

// Whether `holder` is the dam that this row shares with, and has a storage of its own.
spec fn holds_for(features: [Feature], holder: Int, row: Int) -> Bool {
  features.get(row)?.shares_with is some(id)
    and holder == dam_called(features, id)
    and features.get(holder) is some(dam)
    and dam.kind == :dam
    and dam.shares_with is none
}

// Whether each place's holder is the dam that its row shares with, or else the place itself.
spec fn are_holders(features: [Feature], places: [Place], holders: [Int]) -> Bool {
  holders.size == places.size and every at, holder in holders {
    if places[at].role is :feature(row) and features.get(row)?.shares_with is not none {
      places.get(holder)?.role is some(:feature(other)) and holds_for(features, other, row)
    } else {
      holder == at
    }
  }
}

fn find_holders(features: [Feature], places: [Place]) -> List<Int> {
  proved require are_distinct(features)
  claim if succeeds { are_holders(features, places, result) }

  holder_rows = find_holder_rows(features)
  var places_by_row = Map<Int, Int>()
  for at, place in places {
    invariant every row, seen in places_by_row { places.get(seen)?.role == :feature(row) }

    if place.role is :feature(row) { places_by_row[row] = at }
  }

  List.filled_by(places.size, at => {
    if places[at].role is :feature(row) and holder_rows.get(row) is some(holder) {
      places_by_row[holder]
    } else {
      at
    }
  })
}

// Leads from each feature that shares to the one that it names.
fn find_holder_rows(features: [Feature]) -> Map<Int, Int> {
  proved require are_distinct(features)
  claim if succeeds {
    every row, holder in result { holds_for(features, holder, row) }
  }

  claim if succeeds {
    every row, dam in features { dam.shares_with is none or result.has(row) }
  }

  var dams = Map<Text, Int>()
  for row, feature in features {
    invariant every key, seen in dams {
      features.get(seen) is some(dam) and dam.kind == :dam and key_of(dam.id) == key
    }

    invariant every seen in 0..row {
      if features[seen].kind == :dam {
        key_of(features[seen].id) is some(key) and dams.get(key) == seen
      }
    }

    if feature.kind == :dam { dams[unicode.name_key(feature.id)] = row }
  }

  var holders = Map<Int, Int>()
  for row, dam in features {
    invariant every seen, holder in holders { holds_for(features, holder, seen) }
    invariant every seen in 0..row { features[seen].shares_with is none or holders.has(seen) }

    id = dam.shares_with else continue
    holder = dams.get(unicode.name_key(id)) else fail Problem {
      line: dam.line,
      message: "shares_with names \"{id}\", but there is no such dam. If it has an id, give that",
    }

    if features[holder].shares_with is not none {
      fail Problem {
        line: dam.line,
        message: "shares_with names \"{id}\", which itself shares. Give the dam with the storage",
      }
    }

    prove holder == dam_called(features, id)
    holders[row] = holder
  }

  holders
}
