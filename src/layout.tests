// These read a layout as a person would, by following its lines, and compare that with the rows.
import ./geometry { Point }
import ./helpers { Model, place_of }

fn drawn(basin: Basin, keeps_empty: Bool) -> Layout {
  lay_out(basin, streams.straighten(basin, keeps_empty))
}

fn Layout.link_at(self, place: Int) -> Link? { @links.first_where(link => link.place == place) }

// The lines that lead from a place down to the outlet.
fn Layout.follow(self, place: Int) -> List<Link> {
  var route = List<Link>(), next = @link_at(place)
  while next is some(link) {
    route.push(link)
    next = @links.first_where(other => other.upper == link.lower)
  }

  route
}

// The direction of flow, in clockwise quarter turns from up the page.
fn Link.heading(self) -> Int {
  match ((@lower.x - @upper.x).sign(), (@lower.y - @upper.y).sign()) {
    (0, -1) => 0
    (1, 0) => 1
    (0, 1) => 2
    (-1, 0) => 3
    else => panic("a line isn't straight along the page or across it")
  }
}

fn Link.rect(self) -> Rect {
  Rect {
    left: min(@upper.x, @lower.x),
    top: min(@upper.y, @lower.y),
    right: max(@upper.x, @lower.x),
    bottom: max(@upper.y, @lower.y),
  }
}

fn Link.is_alongside(self, x: Int, y: Int) -> Bool {
  span = @rect()
  if span.width() > 0 { span.left <= x <= span.right } else { span.top <= y <= span.bottom }
}

fn clearance(a: Rect, b: Rect) -> Int {
  max(max(a.left - b.right, b.left - a.right), max(a.top - b.bottom, b.top - a.bottom))
}

test "the lines lead from each feature past just those downstream of it" (seed: u64, all: Bool) {
  model = Model.random(seed)
  basin = model.basin()
  layout = drawn(basin, all)
  for upper in 0..model.features.size {
    route = layout.follow(place_of(basin, upper))
    expect route.last()?.lower == Point { x: 0, y: 0 }
    for lower in 0..model.features.size {
      is_passed = route[1..].any(link => link.place == place_of(basin, lower))
      expect is_passed == (model.distance(upper, lower) is not none)
    }
  }
}

test "each tributary meets its river at a right angle, on its true bank" (seed: u64, all: Bool) {
  model = Model.random(seed)
  basin = model.basin()
  layout = drawn(basin, all)
  for junction in layout.links {
    :confluence(reach, _) = basin.places[junction.place].role else continue
    [a, b] = layout.links.filter(link => link.lower == junction.upper) else continue

    is_a_tributary = basin.drainage.path_from(a.place).has(basin.mouth_of(reach))
    (tributary, river) = if is_a_tributary { (a, b) } else { (b, a) }

    // Water that comes in from your left flows toward your right.
    turns = (tributary.heading() - river.heading()).floor_mod(4)
    expect turns == if model.reaches[reach].bank == "left" { 1 } else { 3 }
    expect junction.heading() == a.heading() or junction.heading() == b.heading()
  }
}

test "the larger arm of each confluence runs straight, and on a tie the river does" (
  seed: u64,
  all: Bool,
) {
  model = Model.random(seed)
  basin = model.basin()
  layout = drawn(basin, all)
  for junction in layout.links {
    arms = layout.links.filter(link => link.lower == junction.upper)
    if arms.is_empty() { continue }

    // A stream never bends.
    straight = arms.filter(arm => arm.heading() == junction.heading())
    expect straight.size == 1

    :confluence(reach, _) = basin.places[junction.place].role else continue
    is_tributary = basin.drainage.path_from(straight[0].place).has(basin.mouth_of(reach))
    expect is_tributary == (model.size(reach) > model.river_size_above(reach))
  }
}

test "on request, every reach is drawn and named" (seed: u64) {
  model = Model.random(seed)
  layout = drawn(model.basin(), keeps_empty: true)
  for reach in 0..model.reaches.size {
    expect layout.labels.any(((label, _)) => label.lines[0].text == "R{reach}")
  }
}

test "a river's name lies alongside its own lines, from end to end" (seed: u64, all: Bool) {
  basin = Model.random(seed).basin()
  layout = drawn(basin, all)
  for (label, rect) in layout.labels {
    if label.subject is not :river(_) { continue }

    own = layout.links.filter(link => basin.reach_at(link.place).name == label.lines[0].text)
    corners = [
      (rect.left, rect.top),
      (rect.right, rect.top),
      (rect.left, rect.bottom),
      (rect.right, rect.bottom),
    ]
    on_bank = corners.filter(((x, y)) => {
      corner = Rect { left: x, top: y, right: x, bottom: y }
      own.any(
        link => link.is_alongside(x, y) and clearance(corner, link.rect()) == packing.channel_radius
      )
    })

    expect on_bank is [(x1, y1), (x2, y2)] and x2 - x1 + y2 - y1 == label.lines[0].width
  }
}

test "labels are beside their features and cover nothing, and no lines cross" (
  seed: u64,
  all: Bool,
) {
  layout = drawn(Model.random(seed).basin(), all)
  for index, (label, rect) in layout.labels {
    expect layout.labels[..index].all(((_, other)) => clearance(rect, other) >= 8)
    expect layout.links.all(link => clearance(rect, link.rect()) >= 8)
    if label.subject == :feature {
      at = (layout.link_at(label.place) else panic("it isn't drawn")).upper
      expect clearance(rect, Rect { left: at.x, top: at.y, right: at.x, bottom: at.y })
        == packing.channel_radius
      expect rect.width() == lettering.width_of(label.lines)
      expect rect.height() == lettering.height_of(label.lines)
    }
  }

  for index, a in layout.links {
    for b in layout.links[..index] {
      are_joined = a.upper == b.lower or a.lower == b.upper or a.lower == b.lower
      expect are_joined or clearance(a.rect(), b.rect()) >= 8
    }
  }
}
