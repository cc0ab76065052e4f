// Refuses rows that are each sound, but don't make one river system together.
part of basin

fn find_outlet_reach(reaches: [Reach]) -> Int {
  first = reaches.find_where(reach => reach.outflow is :outlet)
    else fail Problem { line: 1, message: "there is no outlet, a reach that isn't on another" }
  if reaches[first + 1..].first_where(reach => reach.outflow is :outlet) is some(second) {
    fail Problem {
      line: second.line,
      message: "\"{second.id}\" isn't on another reach, but \"{reaches[first].id}\" is the outlet",
    }
  }

  first
}

// A dam that's listed twice would have its reservoir counted twice.
fn check_features_differ(features: [Feature]) {
  claim if succeeds { are_distinct(features) }

  var lines_by_id = Map<(Kind, Text), Int>()
  for done, feature in features {
    invariant are_distinct(features[..done])
    invariant every seen in features[..done] {
      key_of(seen.id) is some(key) and lines_by_id.has((seen.kind, key))
    }

    line = feature.line
    if lines_by_id.put((feature.kind, unicode.name_key(feature.id)), line) is some(first) {
      fail listed_twice(feature.kind.name, feature.id, first, line)
    }
  }
}

// A dam that's listed under two names would have its reservoir counted twice too.
fn check_sites_differ(index: ReachIndex, features: [Feature]) {
  claim if succeeds { have_own_sites(index.reaches, features) }

  var dams = Map<Site, Int>()
  for number, dam in features {
    invariant every seen in 0..number {
      if features[seen].kind == :dam {
        dams.get(index.spot(listed_site(index.reaches, features[seen]))) == seen
      }
    }

    if dam.kind != :dam { continue }
    reach = index.locate(dam.on, dam.km, dam.line)
    if dams.put(index.spot(Site { reach, km: dam.km }), number) is some(other) {
      first = features[other]
      spot = if first.km == dam.km { "km of this reach" } else { "join of two reaches" }
      fail Problem { line: dam.line, message: "line {first.line} already has a dam at this {spot}" }
    }
  }
}

// Forks have no river above them to be on a bank of, so one is left only if the other is right.
fn check_forks_differ(index: ReachIndex) {
  claim if succeeds { have_own_banks(index.reaches) }

  reaches = index.reaches
  var forks = Map<(Int, Bank), Int>()
  for number, fork in reaches {
    invariant every seen in 0..number {
      if is_fork(reaches, seen) {
        side_of(reaches, seen) is some(side) and forks.get(side) == seen
      }
    }

    :bank(on, km, bank) = fork.outflow else continue
    reach = index.locate(on, km, fork.line)
    if km < reaches[reach].length or index.heads.has(reach) { continue }
    if forks.put((reach, bank), number) is some(first) {
      fail Problem {
        line: fork.line,
        message: "line {reaches[first].line} already enters the very top of \"{on}\" from the {bank}, "
          + "so give one of them head or {bank.opposite()} as its bank",
      }
    }
  }
}

fn listed_twice(kind: Str, id: Str, first: Int, line: Int) -> Problem {
  Problem {
    line,
    message: "line {first} already has a {kind} \"{id}\". If this is another, give it its own id",
  }
}

// No amount is negative, so if the whole basin's totals fit then so does any part's.
fn check_totals_fit(rows: Listing) {
  var length: Km = 0, storage: Storage = 0
  for reach in rows.reaches {
    length = length.checked_add(reach.length)
      else fail Problem { line: reach.line, message: "the lengths are too large to add up" }
  }

  for feature in rows.features {
    storage = storage.checked_add(feature.storage)
      else fail Problem { line: feature.line, message: "the storage is too large to add up" }
  }
}

// `mouths` has the reaches that were joined on the way up from the outlet.
fn check_all_are_joined(reaches: [Reach], mouths: Map<Int, Int>) {
  claim if succeeds {
    every number in 0..reaches.size { mouths.has(number) }
  }

  for number, reach in reaches {
    if not mouths.has(number) {
      fail Problem {
        line: reach.line,
        message: "water from \"{reach.id}\" goes round in a circle and never reaches the outlet",
      }
    }
  }
}
