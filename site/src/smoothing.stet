// Takes the tremble out of a curve, and leaves its corners sharp.
import ./curve { Curve }
import ./geometry { Point, direction, distance }

// The cosine of 50 degrees, the least turn that counts as a corner.
const corner_turn = 0.64

// Each stretch gets the widest of these blurs that doesn't change its shape.
const blur_radii = [10, 7, 5, 3, 2]

pub fn smooth(curve: Curve) -> Curve {
  if curve.is_dot() { return curve }
  leeway = min(0.25 * curve.wobble(), 4.5 * curve.grain)
  pins = corners(curve)
  sharp = sharpened(curve)
  points = if not curve.is_closed {
    smooth_between(sharp, pins, leeway)
  } else if pins.first() is some(first) {
    // A loop with a corner is an open path that starts and ends there.
    from_corner = sharp[first..] + sharp[1..=first]
    smooth_between(from_corner, pins[1..].map(pin => pin - first), leeway)
  } else {
    smooth_stretch(sharp, leeway, is_closed: true)
  }

  Curve.through(points, curve.grain, is_closed: curve.is_closed)
}

// The positions of the points where a curve turns all at once, in order.
pub fn corners(curve: Curve) -> List<Int> {
  var found = List<Int>()
  for i in 0..curve.steps() {
    if is_corner(curve, i) and found.all(earlier => i - earlier > 3) { found.push(i) }
  }

  found
}

// Even spacing cuts across a corner. These are the curve's points, with each corner put back where
// its two sides meet.
pub fn sharpened(curve: Curve) -> List<Point> {
  var points = curve.points
  for i in corners(curve) {
    (before, after) = (curve.point_at(i - 1), curve.point_at(i + 1))
    arriving = direction(curve.point_at(i - 3), before)
    leaving = direction(after, curve.point_at(i + 3))
    if arriving.cross(leaving).abs() < 0.1 { continue }
    tip = before + arriving * ((after - before).cross(leaving) / arriving.cross(leaving))
    if distance(tip, points[i]) < curve.step { points[i] = tip }
  }

  if curve.is_closed { points[curve.steps()] = points[0] }
  points
}

fn is_corner(curve: Curve, i: Int) -> Bool {
  near = straightness(curve, i, 2)
  if near > corner_turn { return false }
  if straightness(curve, i - 1, 2) < near or straightness(curve, i + 1, 2) < near { return false }

  // A tight bend goes on turning on both sides, and a corner doesn't.
  straightness(curve, i - 3, 1) > 0.94 or straightness(curve, i + 3, 1) > 0.94
}

// The cosine of the turn at a point, as seen from `span` points before and after it.
pub fn straightness(curve: Curve, i: Int, span: Int) -> F64 {
  if not curve.is_closed and not (0 < i < curve.steps()) { return 1.0 }
  here = curve.point_at(i)
  direction(curve.point_at(i - span), here).dot(direction(here, curve.point_at(i + span)))
}

fn smooth_between(points: [Point], pins: [Int], leeway: F64) -> List<Point> {
  var smoothed = List<Point>(), start = 0
  for end in pins + [points.size - 1] {
    smoothed.append(smooth_stretch(points[start..=end], leeway))
    start = end
  }

  smoothed
}

fn smooth_stretch(points: [Point], leeway: F64, is_closed: Bool = false) -> List<Point> {
  for radius in blur_radii {
    if radius * 4 > points.size { continue }
    smoothed = relax(points, radius, is_closed)
    if keeps_shape(smoothed, points, radius, leeway) { return smoothed }
  }

  if points.size < 3 { points } else { relax(points, 1, is_closed) }
}

// A tremble goes both ways, so where the points have mostly moved to one side, a bend has been
// lost.
fn keeps_shape(moved: [Point], points: [Point], radius: Int, leeway: F64) -> Bool {
  var shifts = List<F64>()
  for i in 1..points.size {
    if distance(points[i], moved[i]) > leeway { return false }
    shifts.push(direction(moved[i - 1], moved[i]).cross(moved[i] - points[i]))
  }

  window = min(4 * radius, shifts.size)
  for start in 0..=shifts.size - window by radius {
    if shifts[start..start + window].sum().abs() / F64(window) > leeway / 5.0 { return false }
  }

  true
}

// A blur alone shrinks every bend, so what it took away is blurred too, and put back.
fn relax(points: [Point], radius: Int, is_closed: Bool) -> List<Point> {
  blurred = blur(points, radius, is_closed)
  lost = blur(List.filled_by(points.size, i => points[i] - blurred[i]), radius, is_closed)
  List.filled_by(points.size, i => blurred[i] + lost[i])
}

// Three moving averages in a row come close to a Gaussian blur.
fn blur(points: [Point], radius: Int, is_closed: Bool) -> List<Point> {
  var blurred: List<Point> = points
  for _ in 0..3 { blurred = moving_average(blurred, radius, is_closed) }
  blurred
}

fn moving_average(points: [Point], radius: Int, is_closed: Bool) -> List<Point> {
  var sum = Point.zero(), averages = List<Point>()
  for i in -radius..radius { sum += continued(points, i, is_closed) }
  for i in 0..points.size {
    sum += continued(points, i + radius, is_closed)
    averages.push(sum / F64(2 * radius + 1))
    sum -= continued(points, i - radius, is_closed)
  }

  averages
}

// An open path is continued by turning it about each end, so that a blur leaves the ends in place.
fn continued(points: [Point], i: Int, is_closed: Bool) -> Point {
  last = points.size - 1
  if 0 <= i <= last { return points[i] }
  if is_closed { return points[i.floor_mod(last)] }
  if i < 0 { points[0] * 2.0 - points[-i] } else { points[last] * 2.0 - points[2 * last - i] }
}
