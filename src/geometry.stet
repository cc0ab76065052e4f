// Points and rectangles in pixels. As in SVG, y grows down the page.
import ./listing { Bank }

pub data Point { x: Int, y: Int }
pub data Rect { left: Int, top: Int, right: Int, bottom: Int }

pub fn Point.moved(self, x: Int) -> Point { Point { x: @x + x, y: @y } }

pub fn Rect.moved(self, x: Int) -> Rect { Rect { ..self, left: @left + x, right: @right + x } }

// A quarter turn about the origin. It takes a stream that flows left along the x axis to where it
// enters such a stream from `bank`.
pub fn Point.turned(self, bank: Bank) -> Point {
  claim if @x > 0 {
    is_on_bank(result, bank, Point { x: 1, y: 0 }, Point { x: 0, y: 0 })
  }

  match bank {
    :left => Point { x: -@y, y: @x }
    :right => Point { x: @y, y: -@x }
  }
}

pub fn Rect.turned(self, bank: Bank) -> Rect {
  match bank {
    :left => Rect { left: -@bottom, top: @left, right: -@top, bottom: @right }
    :right => Rect { left: @top, top: -@right, right: @bottom, bottom: -@left }
  }
}

pub fn Rect.width(self) -> Int { @right - @left }

pub fn Rect.height(self) -> Int { @bottom - @top }

// Returns the smallest rectangle that holds both.
pub fn Rect.union(self, other: Rect) -> Rect {
  Rect {
    left: min(@left, other.left),
    top: min(@top, other.top),
    right: max(@right, other.right),
    bottom: max(@bottom, other.bottom),
  }
}

pub spec fn are_apart(a: Rect, b: Rect) -> Bool {
  a.right <= b.left or b.right <= a.left or a.bottom <= b.top or b.bottom <= a.top
}

pub spec fn is_within(inner: Rect, outer: Rect) -> Bool {
  outer.left <= inner.left
    and inner.right <= outer.right
    and outer.top <= inner.top
    and inner.bottom <= outer.bottom
}

// Whether `point` is on that hand of someone who stands at `upper` and faces `lower`.
pub spec fn is_on_bank(point: Point, bank: Bank, upper: Point, lower: Point) -> Bool {
  cross = (lower.x - upper.x) * (point.y - upper.y) - (lower.y - upper.y) * (point.x - upper.x)
  if bank == :left { cross < 0 } else { cross > 0 }
}

// A stream is turned and never mirrored, so its own tributaries stay on their banks.
pub proof fn turning_keeps_banks(point: Point, bank: Bank, upper: Point, lower: Point, turn: Bank) {
  claim is_on_bank(point, bank, upper, lower)
    == is_on_bank(point.turned(turn), bank, upper.turned(turn), lower.turned(turn))
}
