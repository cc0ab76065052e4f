// Finds the features that are one reservoir or one town. Their main place is that of the one whose
// row has the storage or the people.
part of basin

// The first feature of this kind with this id, in any case, or -1.
pub spec fn feature_called(features: [Feature], kind: Kind, id: Str) -> Int {
  opaque
  features.find_where(other => other.kind == kind and key_of(other.id) == key_of(id)) else -1
}

// Whether `main` is the row that this one shares with, is of its kind, and doesn't itself share.
spec fn is_shared_by(features: [Feature], main: Int, row: Int) -> Bool {
  features.get(row) is some(sharer)
    and sharer.shares_with is some(id)
    and main == feature_called(features, sharer.kind, id)
    and features.get(main) is some(named)
    and named.kind == sharer.kind
    and named.shares_with is none
}

// Whether a feature that shares has the place of the row that it names, and any other has its own.
spec fn are_main_places(features: [Feature], places: [Place], main_places: [Int]) -> Bool {
  main_places.size == places.size and every at, main in main_places {
    if places[at].role is :feature(row) and features.get(row)?.shares_with is not none {
      places.get(main)?.role is some(:feature(other)) and is_shared_by(features, other, row)
    } else {
      main == at
    }
  }
}

fn find_main_places(features: [Feature], places: [Place]) -> List<Int> {
  proved require are_distinct(features)
  claim if succeeds { are_main_places(features, places, result) }

  var places_by_row = Map<Int, Int>()
  for at, place in places {
    invariant every row, seen in places_by_row { places.get(seen)?.role == :feature(row) }

    if place.role is :feature(row) { places_by_row[row] = at }
  }

  named = find_named_rows(features)
  List.filled_by(places.size, at => {
    if places[at].role is :feature(row) and named[row] is some(main) {
      places_by_row[main]
    } else {
      at
    }
  })
}

spec fn names_row(features: [Feature], row: Int, named: Int?) -> Bool {
  if named is some(main) {
    is_shared_by(features, main, row)
  } else {
    features.get(row)?.shares_with is none
  }
}

// Returns, for each feature, the one that its `shares_with` names.
fn find_named_rows(features: [Feature]) -> List<Int?> {
  proved require are_distinct(features)
  claim if succeeds {
    result.size == features.size and every row, named in result { names_row(features, row, named) }
  }

  var rows_by_id = Map<(Kind, Text), Int>()
  for row, feature in features {
    invariant every key, seen in rows_by_id {
      features.get(seen) is some(other) and other.kind == key.0 and key_of(other.id) == key.1
    }

    invariant every seen in 0..row {
      key_of(features[seen].id) is some(key) and rows_by_id.get((features[seen].kind, key)) == seen
    }

    rows_by_id[(feature.kind, unicode.name_key(feature.id))] = row
  }

  var named = List<Int?>.filled(features.size, none)
  for row, feature in features {
    invariant named.size == features.size
    invariant every seen, main in named {
      if seen < row { names_row(features, seen, main) } else { main is none }
    }

    id = feature.shares_with else continue
    kind = feature.kind
    main = rows_by_id.get((kind, unicode.name_key(id))) else fail Problem {
      line: feature.line,
      message: "shares_with names \"{id}\", but there is no such {kind}. If it has an id, give that",
    }

    if features[main].shares_with is not none {
      amount = if kind == :dam { "storage" } else { "people" }
      fail Problem {
        line: feature.line,
        message: "shares_with names \"{id}\", which itself shares. Give the {kind} with the {amount}",
      }
    }

    prove main == feature_called(features, kind, id)
    named[row] = main
  }

  named
}
