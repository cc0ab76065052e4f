// Which points of a river system lie upstream of which. Points are numbered from the outlet, so
// that water always flows to a lower number and can't go round in a circle.

pub const outlet = 0

// `below[point]` is the next point downstream. The outlet's is -1.
pub type Drainage { pub readonly below: List<Int> }
  claim every point in 0..@below.size { -1 <= @below[point] < point }

pub fn Drainage.new() -> Drainage { Drainage { below: [] } }

// Adds a point just upstream of `below`, or the outlet if that's none, and returns its number.
pub fn Drainage.add(edit self, below: Int?) -> Int {
  require if below is some(point) { 0 <= point < @below.size } else { @below.is_empty() }

  @below.push(below else -1)
  @below.size - 1
}

// Whether water that starts at `source` passes `point`. It passes its own starting point.
pub spec fn passes(below: [Int], source: Int, point: Int) -> Bool {
  decreases source + 1
  claim if result { 0 <= point <= source < below.size }

  if not 0 <= source < below.size { return false }
  source == point or (0 <= below[source] < source and passes(below, below[source], point))
}

// Water that passes a point starts there or comes by just one of its arms. A missing arm is -1.
pub proof fn comes_by_one_arm(drainage: Drainage, source: Int, point: Int, a: Int, b: Int) {
  require 0 <= point < drainage.below.size, a != b or a == -1
  require every arm, next in drainage.below { (next == point) == (arm == a or arm == b) }
  decreases source + 1
  claim Int(passes(drainage.below, source, point))
    == Int(source == point)
      + Int(passes(drainage.below, source, a))
      + Int(passes(drainage.below, source, b))

  if 0 <= source < drainage.below.size {
    comes_by_one_arm(drainage, drainage.below[source], point, a, b)
  }
}

// Returns the points that water from `source` passes, in the order that it passes them.
pub fn Drainage.path_from(self, source: Int) -> List<Int> {
  require 0 <= source < @below.size
  claim every point in 0..@below.size { result.has(point) == passes(@below, source, point) }
  claim result.first() == source
  claim every i in 1..result.size { @below.get(result[i - 1]) == result[i] }

  var path: List<Int> = [source], at = source
  while @below[at] >= 0 {
    invariant 0 <= at < @below.size and path.first() == source and path.last() == at
    invariant every point in 0..@below.size {
      passes(@below, source, point) == (path.has(point) or passes(@below, at, point))
    }

    at = @below[at]
    path.push(at)
  }

  path
}

// The sum with one term for each point whose water passes `point`.
pub spec fn total_above(below: [Int], amounts: [Int], point: Int) -> Int {
  range_list(0, amounts.size).sum(source => {
    if passes(below, source, point) { amounts[source] } else { 0 }
  })
}

// Returns, for each point, the sum of the amounts at it and upstream of it.
pub fn Drainage.totals(self, amounts: [Int]) -> List<Int> {
  require amounts.size == @below.size
  claim result.size == amounts.size
  claim every point in 0..result.size { result[point] == total_above(@below, amounts, point) }

  var totals = copy amounts
  for source in reverse 0..totals.size {
    invariant every point in 0..amounts.size {
      totals[point] == gathered(@below, amounts, point, source)
    }

    prove every point in 0..amounts.size {
      gathered(@below, amounts, point, source)
        == gathered(@below, amounts, point, source + 1)
          + if @below[source] == point { gathered(@below, amounts, source, source + 1) } else { 0 }
    } by {
      gather_one_more(@below, amounts, point, source)
    }

    next = @below[source]
    if next >= 0 { totals[next] += totals[source] }
  }

  prove every point in 0..amounts.size {
    gathered(@below, amounts, point, 0) == total_above(@below, amounts, point)
  } by {
    all_gathered(@below, amounts, point)
  }

  totals
}

// Like `passes`, when only the points numbered `open` or higher have let their water go.
spec fn arrives(below: [Int], source: Int, point: Int, open: Int) -> Bool {
  decreases source + 1
  claim if result { 0 <= point <= source < below.size }

  if not 0 <= source < below.size { return false }
  source == point
    or (source >= open
      and 0 <= below[source] < source
      and arrives(below, below[source], point, open))
}

spec fn share(below: [Int], amounts: [Int], source: Int, point: Int, open: Int) -> Int {
  if arrives(below, source, point, open) { amounts.get(source) else 0 } else { 0 }
}

spec fn gathered(below: [Int], amounts: [Int], point: Int, open: Int) -> Int {
  range_list(0, amounts.size).sum(source => share(below, amounts, source, point, open))
}

// Opening a point sends on just the water that had arrived there, none of which had got further.
proof fn open_one_more(below: [Int], source: Int, point: Int, open: Int) {
  require 0 <= open < below.size, below[open] < open, point >= 0
  decreases source + 1
  claim arrives(below, source, point, open)
    == (arrives(below, source, point, open + 1)
      or (below[open] == point and arrives(below, source, open, open + 1)))
  claim if below[open] == point {
    not (arrives(below, source, point, open + 1) and arrives(below, source, open, open + 1))
  }

  if 0 <= source < below.size and 0 <= below[source] < source {
    open_one_more(below, below[source], point, open)
  }
}

proof fn gather_one_more(below: [Int], amounts: [Int], point: Int, open: Int) {
  require 0 <= open < below.size, below[open] < open, point >= 0
  claim gathered(below, amounts, point, open)
    == gathered(below, amounts, point, open + 1)
      + if below[open] == point { gathered(below, amounts, open, open + 1) } else { 0 }

  prove every source in 0..amounts.size {
    share(below, amounts, source, point, open)
      == share(below, amounts, source, point, open + 1)
        + if below[open] == point { share(below, amounts, source, open, open + 1) } else { 0 }
  } by {
    open_one_more(below, source, point, open)
  }
}

proof fn all_gathered(below: [Int], amounts: [Int], point: Int) {
  claim gathered(below, amounts, point, 0) == total_above(below, amounts, point)

  prove every source in 0..amounts.size {
    arrives(below, source, point, 0) == passes(below, source, point)
  }
}
