// Packs labels and tributaries along one stream. The stream lies along the x axis with its mouth at
// the origin, so it flows to the left, and its left bank is down the page. Each new thing slides
// upstream until it's clear of what's there. It's compared rectangle by rectangle, and not as one
// block, so that a short tributary can nest beside a long one's branches.
import ./geometry { Point, Rect, are_apart, is_on_bank }
import ./listing { Bank }

// How far a stream's line and symbols may spread on each side of its middle.
pub const channel_radius = 15

// The space that's kept between things on the same bank.
const gap = 14

// Room that's taken by the label with this number, or else by a stream's channel.
pub data Plot { rect: Rect, label: Int? }

// A piece of a stream's line, from `place` at `upper` down to the step before it.
pub data Link { place: Int, upper: Point, lower: Point, is_mouth: Bool }

pub spec fn links_from(links: [Link], place: Int) -> Int {
  links.count(link => link.place == place)
}

pub spec fn none_overlap(plots: [Plot]) -> Bool {
  every i in 0..plots.size {
    every j in 0..i { are_apart(plots[i].rect, plots[j].rect) }
  }
}

// A finished stream, with all its tributaries.
pub type Figure { pub readonly plots: List<Plot>, pub readonly links: List<Link> }
  claim none_overlap(@plots)
  // It keeps out of the channel that it will enter.
  claim every plot in @plots { plot.rect.left >= channel_radius }

// A stream that's still growing upstream.
pub type Strip { plots: List<Plot>, pub readonly links: List<Link>, pub readonly length: Int }
  claim none_overlap(@plots)
  claim every plot in @plots { plot.rect.left >= channel_radius and is_ashore(plot.rect) }

spec fn is_ashore(rect: Rect) -> Bool {
  rect.top >= channel_radius or rect.bottom <= -channel_radius
}

pub fn Strip.new() -> Strip { Strip { plots: [], links: [], length: 0 } }

// Draws the line on up to `x`, where `place` is.
pub fn Strip.extend_to(edit self, x: Int, place: Int) {
  require x > @length

  @links.push(Link {
    place,
    upper: Point { x, y: 0 },
    lower: Point { x: @length, y: 0 },
    is_mouth: @length == 0,
  })

  @length = x
}

// Puts a label on the bank where it fits sooner, or on `preferred` if that's as good. Returns where
// it starts, which is at `earliest` or above.
pub fn Strip.add_label(
  edit self,
  label: Int,
  along: Int,
  across: Int,
  earliest: Int,
  preferred: Bank,
) -> Int {
  first = Plot { rect: beside_channel(preferred, along, across), label }
  second = Plot { rect: beside_channel(preferred.opposite(), along, across), label }
  is_second_sooner = @first_clear([second], earliest) < @first_clear([first], earliest)
  @pack([if is_second_sooner { second } else { first }], earliest)
}

fn beside_channel(bank: Bank, along: Int, across: Int) -> Rect {
  top = if bank == :left { channel_radius } else { -channel_radius - across }
  Rect { left: 0, top, right: along, bottom: top + across }
}

// Joins a tributary at `earliest` or above, and returns where.
pub fn Strip.add_tributary(edit self, tributary: Figure, bank: Bank, earliest: Int) -> Int {
  claim every place: Int {
    links_from(@links, place) == links_from(old @links, place) + links_from(tributary.links, place)
  }

  // Its lines and its room are turned and moved as one, and nothing that was there is lost.
  claim @links
    == old @links + tributary.links.map(link => Link {
      ..link,
      upper: link.upper.turned(bank).moved(result),
      lower: link.lower.turned(bank).moved(result),
    })

  claim @plots
    == old @plots
      + tributary.plots.map(plot => { Plot { ..plot, rect: plot.rect.turned(bank).moved(result) } })

  // What lay above its mouth is now on that bank.
  claim every i, link in tributary.links {
    if link.upper.x > 0 {
      is_on_bank(
        @links[old @links.size + i].upper,
        bank,
        Point { x: 1, y: 0 },
        Point { x: 0, y: 0 },
      )
    }
  }

  x = @pack(tributary.turned_plots(bank), earliest)
  for link in tributary.turned_links(bank) {
    @links.push(Link { ..link, upper: link.upper.moved(x), lower: link.lower.moved(x) })
  }

  x
}

pub fn Strip.finish(self) -> Figure {
  channel = Rect {
    left: channel_radius,
    top: -channel_radius,
    right: @length + channel_radius,  // so that two sources never look joined
    bottom: channel_radius,
  }

  Figure { plots: @plots + [Plot { rect: channel, label: none }], links: @links }
}

pub fn Figure.turned_plots(self, bank: Bank) -> List<Plot> {
  claim none_overlap(result)
  claim every plot in result {
    if bank == :left {
      plot.rect.top >= channel_radius
    } else {
      plot.rect.bottom <= -channel_radius
    }
  }

  @plots.map(plot => Plot { ..plot, rect: plot.rect.turned(bank) })
}

pub fn Figure.turned_links(self, bank: Bank) -> List<Link> {
  claim every place: Int { links_from(result, place) == links_from(@links, place) }

  @links.map(link => {
    Link { ..link, upper: link.upper.turned(bank), lower: link.lower.turned(bank) }
  })
}

fn Strip.pack(edit self, group: [Plot], earliest: Int) -> Int {
  proved require none_overlap(group), every plot in group { is_ashore(plot.rect) }

  x = @first_clear(group, earliest)
  @plots.append(group.map(plot => Plot { ..plot, rect: plot.rect.moved(x) }))
  x
}

// Returns how far `group` has to move for each of its plots to be upstream of all that's in line
// with it.
fn Strip.first_clear(self, group: [Plot], earliest: Int) -> Int {
  claim result >= earliest
  claim every plot in group { is_clear(@plots, plot.rect, result) }

  var x = earliest
  for plot in group { x = max(x, @skyline(plot.rect) - plot.rect.left) }
  x
}

// Returns the lowest x from which the band that `rect` lies in is free.
fn Strip.skyline(self, rect: Rect) -> Int {
  claim is_clear(@plots, rect, result - rect.left)

  var x = channel_radius + gap
  for plot in @plots {
    if plot.rect.top < rect.bottom + gap and rect.top < plot.rect.bottom + gap {
      x = max(x, plot.rect.right + gap)
    }
  }

  x
}

spec fn is_clear(plots: [Plot], rect: Rect, x: Int) -> Bool {
  rect.left + x >= channel_radius and every plot in plots {
    plot.rect.right <= rect.left + x or plot.rect.bottom <= rect.top or rect.bottom <= plot.rect.top
  }
}
