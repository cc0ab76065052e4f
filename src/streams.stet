// Straightens a basin into streams. A stream is one straight line of the schematic: going up, it
// follows the larger arm of each confluence, whatever that's called, until it comes to a source.
import unicode
import ./basin { Basin, entering, forks_differ, is_fork, water_reaches_outlet }
import ./drainage { outlet, passes, total_above }
import ./listing { Bank }

part proofs/streams

// It has a step for every place along it, going upstream.
pub data Stream { steps: List<Step> }

// A part of a stream that has one name. It has none if it has no length, as between two
// tributaries at the same km.
pub data Stretch { name: Text?, steps: [Step] }

pub data Step { place: Int, branch: Branch? = none }

pub data Branch { bank: Bank, stream: Stream }

// Returns the main stem, with the other streams as its branches.
pub fn straighten(basin: Basin, keeps_empty: Bool) -> Stream {
  // The larger arm of each confluence runs straight, and the other is on its true bank.
  claim result.start() == outlet and result.is_true_to(basin)

  // No place is drawn twice, and none is left out with anything listed at it or above it.
  claim every place in 0..basin.places.size { result.visits(place) <= 1 }
  claim every place in 0..basin.places.size {
    if has_listed_above(basin, place) { result.visits(place) == 1 }
  }

  survey = Survey {
    basin,
    sizes: upstream_sizes(basin),
    is_needed: needed_places(basin),
    keeps_empty,
  }

  // All water reaches the outlet, so a walk up from there can get anywhere.
  prove every place in 0..basin.places.size { passes(basin.drainage.below, place, outlet) } by {
    // Each place but the outlet drains to a lower one.
    water_reaches_outlet(basin, place)
  }

  survey.stream_from(outlet)
}

// How many steps of a stream and its branches are at this place.
pub spec fn Stream.visits(self, place: Int) -> Int {
  @steps.sum(
    step => Int(step.place == place)
      + if step.branch is some(branch) { branch.stream.visits(place) } else { 0 }
  )
}

pub spec fn Step.visits(self, place: Int) -> Int {
  Int(@place == place) + if @branch is some(branch) { branch.stream.visits(place) } else { 0 }
}

pub spec fn has_listed_above(basin: Basin, place: Int) -> Bool {
  any source in 0..basin.places.size {
    basin.places[source].role is :feature(_) and passes(basin.drainage.below, source, place)
  }
}

spec fn Stream.start(self) -> Int? { @steps.first()?.place }

// Whether a stream and all its branches take the right way up from each place, as far as a source.
pub spec fn Stream.is_true_to(self, basin: Basin) -> Bool {
  every i, step in @steps {
    step.leads_to(basin, @steps.get(i + 1)?.place)
      and if step.branch is some(branch) { branch.stream.is_true_to(basin) }
  }
}

spec fn Step.leads_to(self, basin: Basin, next: Int?) -> Bool {
  place = basin.places.get(@place) else return false
  match place.role {
    :mouth | :feature(_) => @branch is none and next == @place + 1
    :head(none) => @branch is none and next is none
    :head(some(reach)) => @branch is none and next == basin.mouths.get(reach)
    :confluence(reach, bank) => {
      tributary = basin.mouths.get(reach) else return false
      river = @place + 1
      if metres_above(basin, tributary) <= metres_above(basin, river) {
        next == river
          and if @branch is some(side) { side.stream.start() == tributary and side.bank == bank }
      } else {
        next == tributary
          and if @branch is some(side) { side.stream.start() == river and side.bank != bank }
      }
    }
  }
}

// Whichever of two forks turns off does so on the bank that its own row gives.
pub proof fn forks_keep_their_banks(basin: Basin, step: Step, next: Int?) {
  require step.leads_to(basin, next)
  claim if basin.places[step.place].role is :confluence(first, first_bank)
      and basin.places.get(step.place + 1)?.role is some(:confluence(_, second_bank))
      and is_fork(basin.reaches, first)
      and step.branch is some(side) {
    side.bank
      == if side.stream.start() == basin.mouths.get(first) { first_bank } else { second_bank }
  }

  forks_differ(basin, step.place)
}

spec fn metres_above(basin: Basin, place: Int) -> Int {
  total_above(basin.drainage.below, basin.places.map(each => each.run.units), place)
}

// Returns the metres of river that drain through each place, with the run just below it.
pub fn upstream_sizes(basin: Basin) -> List<Int> {
  basin.drainage.totals(basin.places.map(place => place.run.units))
}

// Returns, for each place, whether anything listed lies at it or above it.
fn needed_places(basin: Basin) -> List<Bool> {
  claim result.size == basin.places.size
  claim every place in 0..result.size {
    every source in 0..result.size {
      if basin.places[source].role is :feature(_) and passes(basin.drainage.below, source, place) {
        result[place]
      }
    }
  }

  listed = basin.places.map(place => if place.role is :feature(_) { 1 } else { 0 })
  basin.drainage.totals(listed).map(count => count > 0)
}

// One of the two ways upstream from a confluence, by its first place.
data Arm { place: Int, size: Int }

// `side` enters `straight` from `bank`.
data Fork { straight: Arm, side: Arm, bank: Bank }

// Which of two arms is on the left hand, facing downstream, if `entering` comes in from `bank`.
spec fn left_arm(receiving: Arm, entering: Arm, bank: Bank) -> Arm {
  if bank == :left { entering } else { receiving }
}

fn fork(river: Arm, tributary: Arm, bank: Bank) -> Fork {
  claim (result.straight, result.side) == (river, tributary)
    or (result.straight, result.side) == (tributary, river)
  claim result.straight.size >= result.side.size
  claim left_arm(result.straight, result.side, result.bank) == left_arm(river, tributary, bank)

  if tributary.size <= river.size { return Fork { straight: river, side: tributary, bank } }
  Fork { straight: tributary, side: river, bank: bank.opposite() }
}

type Survey { basin: read Basin, sizes: List<Int>, is_needed: List<Bool>, keeps_empty: Bool }
  claim every place, size in @sizes { size == metres_above(@basin, place) }
  claim every place, is_needed in @is_needed {
    if has_listed_above(@basin, place) { is_needed }
  }

// A branch is at most half the size of the stream below it, so this recurses under 64 deep.
fn Survey.stream_from(self, first: Int) -> Stream {
  claim result.start() == first and result.is_true_to(@basin)
  claim every source in 0..@basin.places.size { result.covers(@basin, source, first, -1) }

  var steps = List<Step>(), next: Int? = first
  while next is some(place) {
    invariant (steps.first()?.place else next) == first
    invariant every i, step in steps { step.leads_to(@basin, steps.get(i + 1)?.place else next) }
    invariant every step in steps {
      if step.branch is some(branch) { branch.stream.is_true_to(@basin) }
    }

    invariant every source in 0..@basin.places.size {
      Stream { steps }.covers(@basin, source, first, next else -1)
    }

    var step = Step { place }
    match @basin.places[place].role {
      :mouth | :feature(_) => next = place + 1
      :head(continued_by) => next = continued_by.map(reach => @basin.mouth_of(reach))
      :confluence(reach, bank) => {
        tributary = @arm(@basin.mouth_of(reach))
        arms = fork(@arm(place + 1), tributary, bank)
        proof stays_empty(@basin, arms.side.place)
        if @is_drawn(arms.side, is_whole_reach: arms.side == tributary) {
          step.branch = Branch { bank: arms.bank, stream: @stream_from(arms.side.place) }
        }

        next = arms.straight.place
      }
    }

    proof splits_at(@basin, place)
    prove every source in 0..@basin.places.size { step.covers(@basin, source, next else -1) }
    steps.push(step)
  }

  Stream { steps }
}

fn Survey.arm(self, place: Int) -> Arm { Arm { place, size: @sizes[place] } }

// The rest of a river that a larger tributary has turned aside is drawn even if it's empty, since
// nothing else would show that tributary's bank.
fn Survey.is_drawn(self, side: Arm, is_whole_reach: Bool) -> Bool {
  @is_needed[side.place] or (side.size > 0 and (@keeps_empty or not is_whole_reach))
}

pub fn Stream.stretches(self, basin: Basin) -> List<Stretch> {
  claim every place: Int {
    result.sum(stretch => stretch.steps.sum(step => step.visits(place))) == @visits(place)
  }

  var stretches = List<Stretch>(), start = 0
  for top, step in @steps {
    invariant 0 <= start <= top and (top < @steps.size or start == top)
    invariant every place: Int {
      stretches.sum(stretch => stretch.steps.sum(each => each.visits(place)))
        == @steps[..start].sum(each => each.visits(place))
    }

    if @steps.get(top + 1) is some(next) and have_one_name(basin, step.place, next.place) {
      continue
    }

    steps = @steps[start..top + 1]
    stretches.push(Stretch { name: name_of(basin, steps), steps })
    start = top + 1
  }

  stretches
}

fn have_one_name(basin: Basin, lower: Int, upper: Int) -> Bool {
  unicode.name_key(basin.reach_at(lower).name) == unicode.name_key(basin.reach_at(upper).name)
}

fn name_of(basin: Basin, steps: [Step]) -> Text? {
  has_length = steps.any(step => basin.places[step.place].run > 0)
  if has_length { basin.reach_at(steps[steps.size - 1].place).name } else { none }
}

// Counts the reaches of this stream and its branches, each at its mouth.
pub fn Stream.reach_count(self, basin: Basin) -> Int {
  var count = 0
  for step in @steps {
    if basin.places[step.place].role is :mouth { count += 1 }
    if step.branch is some(branch) { count += branch.stream.reach_count(basin) }
  }

  count
}
