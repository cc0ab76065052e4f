// Finds the rows that are for one reservoir or one town. Their main row is the one that has the
// storage or the people, and a reservoir's holder is the dam of its main row.
part of basin

// The first feature of this kind with this id, in any case, or -1.
pub spec fn feature_called(features: [Feature], kind: Kind, id: Str) -> Int {
  opaque
  features.find_where(other => other.kind == kind and key_of(other.id) == key_of(id)) else -1
}

// Whether `main` is the row that this one shares with, is of its kind, and doesn't itself share.
spec fn is_shared_by(features: [Feature], main: Int, row: Int) -> Bool {
  features.get(row) is some(sharer)
    and sharer.shares_with is some(id)
    and main == feature_called(features, sharer.kind, id)
    and features.get(main) is some(named)
    and named.kind == sharer.kind
    and named.shares_with is none
}

spec fn is_main_row(features: [Feature], main: Int, row: Int) -> Bool {
  if features.get(row)?.shares_with is none {
    main == row
  } else {
    is_shared_by(features, main, row)
  }
}

spec fn are_main_rows(features: [Feature], main_rows: [Int]) -> Bool {
  main_rows.size == features.size
    and every row, main in main_rows { is_main_row(features, main, row) }
}

// Whether each dam's holder is the dam that its row shares with. Any other place is its own holder.
spec fn are_holders(features: [Feature], places: [Place], holders: [Int]) -> Bool {
  holders.size == places.size and every at, holder in holders {
    if places[at].role is :feature(row)
        and features.get(row) is some(dam)
        and dam.kind == :dam
        and dam.shares_with is not none {
      places.get(holder)?.role is some(:feature(other)) and is_shared_by(features, other, row)
    } else {
      holder == at
    }
  }
}

fn find_holders(features: [Feature], main_rows: [Int], places: [Place]) -> List<Int> {
  proved require are_main_rows(features, main_rows)
  claim are_holders(features, places, result)

  var places_by_row = Map<Int, Int>()
  for at, place in places {
    invariant every row, seen in places_by_row { places.get(seen)?.role == :feature(row) }

    if place.role is :feature(row) { places_by_row[row] = at }
  }

  List.filled_by(places.size, at => {
    if places[at].role is :feature(row) and features[row].kind == :dam and main_rows[row] != row {
      places_by_row[main_rows[row]]
    } else {
      at
    }
  })
}

fn find_main_rows(features: [Feature]) -> List<Int> {
  proved require are_distinct(features)
  claim if succeeds { are_main_rows(features, result) }

  var rows_by_id = Map<(Kind, Text), Int>()
  for row, feature in features {
    invariant every key, seen in rows_by_id {
      features.get(seen) is some(other) and other.kind == key.0 and key_of(other.id) == key.1
    }

    invariant every seen in 0..row {
      key_of(features[seen].id) is some(key) and rows_by_id.get((features[seen].kind, key)) == seen
    }

    rows_by_id[(feature.kind, unicode.name_key(feature.id))] = row
  }

  var main_rows = List.filled_by(features.size, row => row)
  for row, feature in features {
    invariant main_rows.size == features.size
    invariant every seen, main in main_rows {
      if seen < row { is_main_row(features, main, seen) } else { main == seen }
    }

    id = feature.shares_with else continue
    kind = feature.kind
    main = rows_by_id.get((kind, unicode.name_key(id))) else fail Problem {
      line: feature.line,
      message: "shares_with names \"{id}\", but there is no such {kind}. If it has an id, give that",
    }

    if features[main].shares_with is not none {
      amount = if kind == :dam { "storage" } else { "people" }
      fail Problem {
        line: feature.line,
        message: "shares_with names \"{id}\", which itself shares. Give the {kind} with the {amount}",
      }
    }

    prove main == feature_called(features, kind, id)
    main_rows[row] = main
  }

  main_rows
}
