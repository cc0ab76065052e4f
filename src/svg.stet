// The few SVG elements that the pages are made of.
import markup
import ./geometry { Point }
import ./lettering { Line }

pub table Color | code: Str {
  ink           | "#1d2733"
  muted         | "#5f6b78"
  faint         | "#97a1ab"
  rule          | "#d9dee3"
  water         | "#4a97cf"
  deep_water    | "#1b5f9c"
  pale_water    | "#c5d6e2"
  gauge         | "#1d8a62"
  town          | "#e5a02e"
  alarm         | "#c9372c"
  halo          | "#ffe9a0"
}

pub type Anchor = start | middle | end

// Where a viewer begins a line of text that's anchored at `x`.
pub spec fn left_edge(line: Line, x: Int, anchor: Anchor) -> Int {
  match anchor {
    :start => x
    :middle => x - line.width / 2
    :end => x - line.width
  }
}

// Writes a line of text whose top edge is at `top`.
pub fn text(line: Line, x: Int, top: Int, color: Color, anchor: Anchor = :start) -> Html {
  style = line.style
  baseline = top + (style.leading + style.size * 7 / 10) / 2
  words: Html = """
    <text x="{x}" y="{baseline}" font-size="{style.size}" fill="{color.code}"
     text-anchor="{anchor.name}" textLength="{line.width}"
     lengthAdjust="spacingAndGlyphs">{line.text}</text>
    """

  match style {
    :title | :strong => "<g font-weight='bold'>{words}</g>\n"
    :river => "<g font-style='italic'>{words}</g>\n"
    :plain | :detail => "{words}\n"
  }
}

pub fn line(from: Point, to: Point, width: Int, color: Color) -> Html {
  """
    <line x1="{from.x}" y1="{from.y}" x2="{to.x}" y2="{to.y}"
     stroke="{color.code}" stroke-width="{width}"/>\n
    """
}

// Turns `content` clockwise about its origin, and puts that at `at`.
pub fn placed(content: Html, at: Point, degrees: Int = 0) -> Html {
  "<g transform='translate({at.x} {at.y}) rotate({degrees})'>{content}</g>\n"
}

pub fn document(title: Str, width: Int, height: Int, body: [Html]) -> Text {
  whole: Html = """
    <svg xmlns="http://www.w3.org/2000/svg" width="{width}" height="{height}"
     viewBox="0 0 {width} {height}" stroke-linecap="round" stroke-linejoin="round"
     font-family="Arial, Helvetica, 'Liberation Sans', sans-serif">
    <title>{title}</title>
    <rect width="{width}" height="{height}" fill="white"/>
    {body}</svg>\n
    """
  whole.xml()
}
