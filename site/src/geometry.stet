// Points and boxes on the paper, whose y axis points down.
import vectors { Vec2 }

pub type Point = Vec2<F64>

// The cosine of 30 degrees. A heading that's this near to another goes straight on from it.
pub const straight_on = 0.866

// The cosine of 37 degrees. Lines that are nearer to parallel than this can run side by side.
pub const parallel = 0.8

pub fn point(x: F64, y: F64) -> Point { Vec2 { x, y } }

// Strokes are kept to a tenth of a unit, so that saving one loses nothing.
pub fn snapped(near: Point) -> Point { (near * 10.0).map(each => each.round()) / 10.0 }

pub fn distance(a: Point, b: Point) -> F64 {
  (dx, dy) = (b.x - a.x, b.y - a.y)
  (dx * dx + dy * dy).sqrt()
}

// The unit vector from one point toward another, or zero if they're the same.
pub fn direction(from: Point, to: Point) -> Point { (to - from).normalize_or_zero() }

pub fn path_length(points: [Point]) -> F64 {
  var length = 0.0
  for i in 1..points.size { length += distance(points[i - 1], points[i]) }
  length
}

// How far along a segment its nearest point to `target` is, from 0 to 1.
pub fn share_along(from: Point, to: Point, target: Point) -> F64 {
  span = to - from
  if span.length_squared() == 0.0 { return 0.0 }
  ((target - from).dot(span) / span.length_squared()).clamp(0.0, 1.0)
}

// Rises smoothly from 0 to 1 as `share` does, and stays there.
pub fn ease(share: F64) -> F64 {
  t = share.clamp(0.0, 1.0)
  t * t * (3.0 - 2.0 * t)
}

pub data Bounds { low: Point, high: Point }

pub fn Bounds.around(points: [Point]) -> Bounds {
  require not points.is_empty()

  var low = points[0], high = points[0]
  for each in points {
    low = low.min(each)
    high = high.max(each)
  }

  Bounds { low, high }
}

pub fn Bounds.extent(self) -> Point { @high - @low }

pub fn Bounds.middle(self) -> Point { @low.mix(@high, 0.5) }

pub fn Bounds.padded(self, margin: F64) -> Bounds {
  Bounds { low: @low - point(margin, margin), high: @high + point(margin, margin) }
}

pub fn Bounds.is_within(self, margin: F64, other: Bounds) -> Bool {
  @low.x - margin <= other.high.x
    and other.low.x <= @high.x + margin
    and @low.y - margin <= other.high.y
    and other.low.y <= @high.y + margin
}
