// Distances that are measured on the points as they were drawn. These share no code with the pad's
// own curves, so a slip in those can't hide from them.
import ../geometry { Point }

fn gap_to_step(from: Point, to: Point, spot: Point) -> F64 {
  (dx, dy, x, y) = (to.x - from.x, to.y - from.y, spot.x - from.x, spot.y - from.y)
  square = dx * dx + dy * dy
  share = if square == 0.0 { 0.0 } else { ((x * dx + y * dy) / square).clamp(0.0, 1.0) }
  ((x - share * dx) * (x - share * dx) + (y - share * dy) * (y - share * dy)).sqrt()
}

pub fn gap_to(path: [Point], spot: Point) -> F64 {
  var least = F64.infinity()
  for i, to in path {
    least = min(least, gap_to_step(path[max(i - 1, 0)], to, spot))
  }

  least
}

// A point at least every 4 pixels along a path.
fn spots_on(path: [Point]) -> List<Point> {
  var spots: List<Point> = [path[0]]
  for i in 1..path.size {
    parts = ((path[i] - path[i - 1]).length() / 4.0).ceil().to_int_clamped(1, 1000)
    for k in 1..=parts { spots.push(path[i - 1].mix(path[i], F64(k) / F64(parts))) }
  }

  spots
}

// How far the furthest part of a path is from all of some others.
pub fn widest_gap(path: [Point], others: [List<Point>]) -> F64 {
  var widest = 0.0
  for spot in spots_on(path) {
    if others.any(other => gap_to(other, spot) <= widest) { continue }
    widest = others.map(other => gap_to(other, spot)).min() else F64.infinity()
  }

  widest
}

// This is README.md's formula.
pub fn wobble_of(path: [Point]) -> F64 {
  var length = 0.0
  for i in 1..path.size { length += (path[i] - path[i - 1]).length() }
  min(2.0 + 0.9 * length.sqrt(), 28.0)
}
