// Decides where each stream and label goes. The main stem flows down the page, to an outlet at the
// origin. Each tributary is laid out whole, and then packed against the stream that it enters.
import ./amounts { written }
import ./basin { Basin }
import ./geometry { Rect, are_apart, is_within }
import ./lettering { Line }
import ./listing { Bank, Feature }
import ./packing { Figure, Link, Strip, links_from }
import ./streams { Branch, Stream, Stretch }

// Distances along a stream, in pixels.
const first_step = 48  // leaves room for the arrow at the mouth
const symbol_step = 36
const confluence_step = 30

const max_label_width = 130

pub type Subject = feature | river(is_upright: Bool)

// A feature's label is centered on its `place`. A river's name runs along the stretch below it.
pub data Label { place: Int, subject: Subject, lines: List<Line> }

pub data Layout { links: List<Link>, labels: List<(Label, Rect)>, bounds: Rect }

pub fn lay_out(basin: Basin, main_stem: Stream) -> Layout {
  claim every at, place in basin.places {
    if place.role is :feature(_) { links_from(result.links, at) == main_stem.visits(at) }
  }

  claim every (_, rect) in result.labels { is_within(rect, result.bounds) }
  claim every i in 0..result.labels.size {
    every j in 0..i { are_apart(result.labels[i].1, result.labels[j].1) }
  }

  var planner = Planner { basin }
  figure = planner.figure(main_stem, is_upright: true)

  // A stream that enters from the right flows down the page.
  var labels = List<(Label, Rect)>(), bounds = Rect { left: 0, top: 0, right: 0, bottom: 0 }
  for plot in figure.turned_plots(:right) {
    bounds = bounds.union(plot.rect)
    if plot.label is some(number) { labels.push((planner.labels[number], plot.rect)) }
  }

  Layout { links: figure.turned_links(:right), labels, bounds }
}

type Planner { basin: read Basin, labels: List<Label> = [] }

// `is_upright` says whether the stream will end up running up or down the page.
fn Planner.figure(edit self, stream: Stream, is_upright: Bool) -> Figure {
  claim identical(@basin, old @basin)
  claim every at, place in @basin.places {
    if place.role is :feature(_) { links_from(result.links, at) == stream.visits(at) }
  }

  var strip = Strip()
  stretches = stream.stretches(@basin)
  for done, stretch in stretches {
    invariant every at, place in @basin.places {
      if place.role is :feature(_) {
        links_from(strip.links, at)
          == stretches[..done].sum(lower => lower.steps.sum(step => step.visits(at)))
      }
    }

    spec earlier = strip.links
    name_end = @add_name(edit strip, stretch, is_upright)
    for index, step in stretch.steps {
      invariant every at, place in @basin.places {
        if place.role is :feature(_) {
          links_from(strip.links, at)
            == links_from(earlier, at) + stretch.steps[..index].sum(lower => lower.visits(at))
        }
      }

      is_top = index == stretch.steps.size - 1
      if not is_top and step.branch is none and @basin.feature_at(step.place) is none { continue }

      distance = if step.branch is none { symbol_step } else { confluence_step }
      var x = max(strip.length + distance, first_step)
      if is_top { x = max(x, name_end) }

      if step.branch is some(branch) {
        x = strip.add_tributary(@figure(branch.stream, not is_upright), branch.bank, x)
      } else if @basin.feature_at(step.place) is some(feature) {
        x = @add_feature(edit strip, step.place, @describe(step.place, feature), x, is_upright)
      }

      strip.extend_to(x, step.place)
    }
  }

  strip.finish()
}

// Returns how far the stretch has to reach to be alongside all of its name.
fn Planner.add_name(edit self, edit strip: Strip, stretch: Stretch, is_upright: Bool) -> Int {
  name = stretch.name else return strip.length
  line = Line(name, :river)

  // The name keeps out of the way of the stretch's first tributary.
  banks = stretch.steps.filter_map(step => step.branch?.bank)
  bank = banks.first().map(first => first.opposite()) else Bank.right
  start = strip.add_label(@labels.size, line.width, line.style.leading, strip.length + 12, bank)

  place = stretch.steps[stretch.steps.size - 1].place
  @labels.push(Label { place, subject: :river(is_upright), lines: [line] })
  start + line.width + 6
}

// Returns where the feature's symbol goes, which is at `earliest` or above.
fn Planner.add_feature(
  edit self,
  edit strip: Strip,
  place: Int,
  take lines: List<Line>,
  earliest: Int,
  is_upright: Bool,
) -> Int {
  (width, height) = (lettering.width_of(lines), lettering.height_of(lines))
  (along, across) = if is_upright { (height, width) } else { (width, height) }
  start = strip.add_label(@labels.size, along, across, earliest - along / 2, :left)
  @labels.push(Label { place, subject: :feature, lines })
  start + along / 2
}

fn Planner.describe(self, place: Int, feature: Feature) -> List<Line> {
  is_dam = feature.kind == :dam
  var detail = "km {written(feature.km)}"
  if feature.shares_with is not none {
    other = @basin.main_feature_at(place) else panic("a label's place has a feature")
    detail += " · shares with {other.name}"
  } else if is_dam {
    detail += " · {written(feature.storage)} hm³"
  }

  name = lettering.wrapped(feature.name, if is_dam { :strong } else { :plain }, max_label_width)
  name + [Line(detail, :detail)]
}
