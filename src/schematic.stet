// Draws a layout: its streams, a symbol for each feature, and the labels.
import markup
import ./basin { Basin }
import ./drainage { outlet }
import ./geometry { Point, Rect }
import ./layout { Label, Layout }
import ./listing { Kind }
import ./packing { Link, links_from }
import ./streams
import ./svg { Color }

pub type Schematic {
  pub readonly basin: Basin,
  pub readonly layout: Layout,
  pub readonly omitted_reach_count: Int,
  sizes: List<Int>,
}
  // Each dam, gauge and town has one point on the lines, where its symbol goes.
  claim every at, place in @basin.places {
    if place.role is :feature(_) { links_from(@layout.links, at) == 1 }
  }

pub fn Schematic.new(take basin: Basin, keeps_empty: Bool) -> Schematic {
  main_stem = streams.straighten(basin, keeps_empty)
  Schematic {
    layout: layout.lay_out(basin, main_stem),
    omitted_reach_count: basin.reaches.size - main_stem.reach_count(basin),
    sizes: streams.upstream_sizes(basin),
    basin,
  }
}

// How a place is shown, with the line just below it. Later tones are painted over earlier ones.
// A dam is on the `rim` if its reservoir drains to the chosen dam, and the stream below it doesn't.
// A feature is `flooded` if it's in the chosen dam's flood, and would otherwise be `elsewhere`.
pub table Tone | water: Color | ink: Color | extra_width: Int {
  elsewhere    | :pale_water  | :faint     | 0
  flooded      | :pale_water  | :ink       | 0
  rim          | :pale_water  | :ink       | 0
  ordinary     | :water       | :ink       | 0
  upstream     | :water       | :ink       | 1
  downstream   | :alarm       | :alarm     | 2
}

// `tones` has one for each place of the basin. The place that's `chosen` gets a halo.
pub fn Schematic.draw(self, tones: [Tone], chosen: Int?) -> Html {
  var halo: Html = "", lines = List<Html>(), marks = List<Html>(), points = Map<Int, Point>()
  for link in @layout.links.sorted_by(link => Int(tones[link.place])) {
    tone = tones[link.place]
    points[link.place] = link.upper
    width = @line_width(link.place) + tone.extra_width
    lines.push(svg.line(link.upper, link.lower, width, tone.water))
    if link.is_mouth {
      lines.push(svg.placed(arrow(width, tone.water), link.lower, upstream_angle(link)))
    }

    if @mark(link.place) is some(mark) {
      shown: Html = if tone == :elsewhere { "<g opacity='0.4'>{mark}</g>" } else { mark }
      marks.push(svg.placed(shown, link.upper, upstream_angle(link)))
    }

    if link.place == chosen {
      halo = svg.placed(
        "<circle cx='5' r='18' fill='{Color.halo.code}'/>",
        link.upper,
        upstream_angle(link),
      )
    }
  }

  labels = @layout.labels.map(((label, rect)) => match label.subject {
    :feature => feature_label(label, rect, points[label.place], tones[label.place])
    :river(is_upright) => river_label(label, rect, is_upright)
  })

  "{halo}<g class='streams'>\n{lines}</g>\n{labels}{marks}"
}

// From 2 at a source to 8 at the outlet.
fn Schematic.line_width(self, place: Int) -> Int {
  share = F64(@sizes[place]) / F64(@sizes[outlet])
  (2.0 + 6.0 * share.sqrt()).round().to_int() else panic("a basin has some length")
}

fn Schematic.mark(self, place: Int) -> Html? {
  if @basin.feature_at(place) is some(feature) { return symbol(feature.kind) }
  if @basin.places[place].role is :head(some(_)) {
    return svg.line(Point { x: 0, y: -7 }, Point { x: 0, y: 7 }, 1, :deep_water)  // a new name
  }

  none
}

// Symbols are drawn with upstream to the right, and then turned by this.
fn upstream_angle(link: Link) -> Int {
  claim if link.upper != link.lower { distance_toward(result, link.lower, link.upper) > 0 }

  if link.upper.y == link.lower.y {
    if link.upper.x > link.lower.x { 0 } else { 180 }
  } else {
    if link.upper.y > link.lower.y { 90 } else { 270 }
  }
}

// How far `to` lies beyond `from`, along an x axis that SVG has turned by `degrees`.
spec fn distance_toward(degrees: Int, from: Point, to: Point) -> Int {
  (cosine, sine) = match degrees {
    0 => (1, 0)
    90 => (0, 1)
    180 => (-1, 0)
    270 => (0, -1)
    else => (0, 0)
  }

  cosine * (to.x - from.x) + sine * (to.y - from.y)
}

pub fn symbol(kind: Kind) -> Html {
  ink = Color.ink.code
  match kind {
    :dam => """
      <path d="M0 -10L19 0L0 10Z" fill="{Color.deep_water.code}"/>
      <rect x="-3" y="-11" width="5" height="22" fill="{ink}"/>
      """
    :gauge => "<circle r='5.5' fill='white' stroke='{Color.gauge.code}' stroke-width='3'/>"
    :town => "<rect x='-6' y='-6' width='12' height='12' fill='{Color.town.code}' stroke='{ink}'/>"
  }
}

// Points at the mouth of a stream, from just above it.
fn arrow(line_width: Int, color: Color) -> Html {
  spread = line_width * 2 / 3 + 5
  "<path d='M12 0L27 -{spread}L24 0L27 {spread}Z' fill='{color.code}'/>"
}

// The lines are aligned toward the symbol at `at`, and a short leader joins them to it.
fn feature_label(label: Label, rect: Rect, at: Point, tone: Tone) -> Html {
  // Beside an upright stream, each line starts at the near edge of its room and runs away from it.
  claim before svg.text(line, x, _, _, anchor) {
    if rect.left > at.x {
      svg.left_edge(line, x, anchor) == rect.left
    } else if rect.right < at.x {
      svg.left_edge(line, x, anchor) + line.width == rect.right
    }
  }

  (x, anchor, leader_end) = if rect.left > at.x {
    (rect.left, svg.Anchor.start, Point { ..at, x: rect.left - 3 })
  } else if rect.right < at.x {
    (rect.right, svg.Anchor.end, Point { ..at, x: rect.right + 3 })
  } else {
    (
      at.x,
      svg.Anchor.middle,
      Point { ..at, y: if rect.top > at.y { rect.top } else { rect.bottom } },
    )
  }

  leader_start = Point { x: (at.x + leader_end.x) / 2, y: (at.y + leader_end.y) / 2 }
  var parts: List<Html> = [svg.line(leader_start, leader_end, 1, :faint)], top = rect.top
  for line in label.lines {
    color = if line.style == :detail and tone != :elsewhere { Color.muted } else { tone.ink }
    parts.push(svg.text(line, x, top, color, anchor))
    top += line.style.leading
  }

  "<g class='label'>{parts}</g>\n"
}

// Beside an upright stream, the name reads up the page.
fn river_label(label: Label, rect: Rect, is_upright: Bool) -> Html {
  line = label.lines[0]
  words = svg.text(line, 0, 0, :deep_water)
  if is_upright {
    svg.placed(words, Point { x: rect.left, y: rect.bottom }, 270)
  } else {
    svg.placed(words, Point { x: rect.left, y: rect.top })
  }
}
