// Finds the reach that a row's `on` means, and the head reach that carries on from it.
part of basin

type ReachIndex {
  reaches: [Reach],
  by_id: Map<Text, Int>,
  shared_names: Set<Text>,  // the names that several reaches have
  heads: Map<Int, Int>,     // from a reach to the one that carries on from its top
}
  claim are_by_id(@reaches, @by_id) and has_shared_names(@reaches, @shared_names, @reaches.size)
  claim are_heads(@reaches, @heads, @reaches.size)
  claim every reach in @reaches {
    if reach.outflow is :head(on) { is_clear(@reaches, on) }
  }

fn ReachIndex.new(reaches: [Reach]) -> ReachIndex {
  claim if succeeds { result.reaches == reaches }

  by_id = reaches_by_id(reaches)
  shared_names = find_shared_names(reaches)
  var heads = Map<Int, Int>()
  for number, upper in reaches {
    :head(on) = upper.outflow else continue
    lower = find_reach(reaches, by_id, shared_names, on, upper.line)
    if heads.put(lower, number) is some(other) {
      fail Problem {
        line: upper.line,
        message: "line {reaches[other].line} already enters at the head of \"{on}\", "
          + "so give this reach a km and a bank",
      }
    }
  }

  ReachIndex { reaches, by_id, shared_names, heads }
}

// Finds the reach that the row at `line` names, and checks that it's at least `km` long.
fn ReachIndex.locate(self, id: Str, km: Km, line: Int) -> Int {
  claim if succeeds {
    result == reach_called(@reaches, id) and is_clear(@reaches, id)
  }

  claim if succeeds {
    0 <= result < @reaches.size and km <= @reaches[result].length
  }

  reach = find_reach(@reaches, @by_id, @shared_names, id, line)
  length = @reaches[reach].length
  if km > length {
    fail Problem {
      line,
      message: "km {written(km)} isn't on \"{id}\", which is {written(length)} km long",
    }
  }

  reach
}

// Gives each spot one name. The top of a reach goes by km 0 of its head reach, if it has one.
fn ReachIndex.spot(self, site: Site) -> Site {
  if @reaches.get(site.reach)?.length == site.km and @heads.get(site.reach) is some(upper) {
    return Site { reach: upper, km: 0 }
  }

  site
}

fn find_reach(
  reaches: [Reach],
  by_id: Map<Text, Int>,
  shared_names: Set<Text>,
  on: Str,
  line: Int,
) -> Int {
  proved require are_by_id(reaches, by_id), has_shared_names(reaches, shared_names, reaches.size)
  claim if succeeds {
    0 <= result < reaches.size and result == reach_called(reaches, on)
  }

  claim if succeeds { is_clear(reaches, on) }

  key = unicode.name_key(on)
  found = by_id.get(key)
  is_in_id_cell = found is some(number) and reaches[number].has_id
  if shared_names.has(key) and not is_in_id_cell {
    fail Problem {
      line,
      message: "several reaches are called \"{on}\". Give each an id, and use it in on",
    }
  }

  reach = found else fail Problem { line, message: "there is no reach \"{on}\"" }
  reach
}

fn reaches_by_id(reaches: [Reach]) -> Map<Text, Int> {
  claim if succeeds { are_by_id(reaches, result) }

  var by_id = Map<Text, Int>()
  for number, reach in reaches {
    if by_id.put(unicode.name_key(reach.id), number) is some(other) {
      fail listed_twice("reach", reach.id, reaches[other].line, reach.line)
    }
  }

  by_id
}

fn find_shared_names(reaches: [Reach]) -> Set<Text> {
  claim has_shared_names(reaches, result, reaches.size)

  var names = Set<Text>(), shared_names = Set<Text>()
  for done, reach in reaches {
    invariant every seen in 0..done { key_of(reaches[seen].name) is some(key) and names.has(key) }

    key = unicode.name_key(reach.name)
    if not names.add(key) { shared_names.add(key) }
  }

  shared_names
}
