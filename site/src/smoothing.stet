// Takes the tremble out of a curve, and leaves its corners sharp.
import ./corner { Corner, corners, sharpened }
import ./curve { Curve }
import ./geometry { Point, direction, distance, ease }

// The widths of the blurs to try, in steps.
const blur_radii = [10, 7, 5, 3, 2]

pub fn smooth(curve: Curve) -> Curve { smooth_around(curve, corners(curve)) }

// Only the corners that are given stay sharp. They have to be in order.
pub fn smooth_around(curve: Curve, found: [Corner]) -> Curve {
  if curve.is_dot() { return curve }
  leeway = min(0.25 * curve.wobble(), 4.5 * curve.grain)
  pins = found.map(corner => corner.at)
  sharp = sharpened(curve, found)
  points = if not curve.is_closed {
    smooth_between(sharp, pins, leeway)
  } else if pins.first() is some(first) {
    // A loop with a corner is an open path that starts and ends there.
    from_corner = sharp[first..] + sharp[1..=first]
    smooth_between(from_corner, pins[1..].map(pin => pin - first), leeway)
  } else {
    smooth_stretch(sharp, blur_radii, leeway, is_closed: true)
  }

  Curve.through(points, curve.grain, is_closed: curve.is_closed)
}

fn smooth_between(points: [Point], pins: [Int], leeway: F64) -> List<Point> {
  var smoothed = List<Point>(), start = 0
  for end in pins + [points.size - 1] {
    smoothed.append(smooth_stretch(points[start..=end], blur_radii, leeway))
    start = end
  }

  smoothed
}

// The widest blur is used wherever it keeps the shape, and fades to a narrower one elsewhere.
fn smooth_stretch(
  points: [Point],
  radii: [Int],
  leeway: F64,
  is_closed: Bool = false,
) -> List<Point> {
  if points.size < 3 { return copy points }
  radius = radii.first() else return relax(points, 1, is_closed)
  if radius * 4 > points.size {
    return smooth_stretch(points, radii[1..], leeway, is_closed: is_closed)
  }

  wide = relax(points, radius, is_closed)
  spoiled = spoiled_positions(wide, points, radius, leeway, is_closed)
  if spoiled.is_empty() { return wide }
  narrow = smooth_stretch(points, radii[1..], leeway, is_closed: is_closed)
  trust = clear_of(spoiled, 4 * radius, points.size, is_closed)
  List.filled_by(points.size, i => narrow[i].mix(wide[i], ease(trust[i])))
}

// Where a blur has moved the points too far, or mostly to one side. A tremble goes both ways, so
// that means a bend has been lost.
fn spoiled_positions(
  moved: [Point],
  points: [Point],
  radius: Int,
  leeway: F64,
  is_closed: Bool,
) -> List<Int> {
  var spoiled = List<Int>(), shifts = List<F64>()
  for i in 1..points.size {
    // At the tip of a narrow shape, all that a blur takes off is taken off the shape's length.
    (before, after) = (continued(points, i - 4, is_closed), continued(points, i + 4, is_closed))
    is_tip = (points[i] - before).dot(after - points[i]) < 0.0
    if distance(points[i], moved[i]) > (if is_tip { leeway / 3.0 } else { leeway }) {
      spoiled.push(i)
    }

    shifts.push(direction(moved[i - 1], moved[i]).cross(moved[i] - points[i]))
  }

  window = min(4 * radius, shifts.size)
  for start in 0..=shifts.size - window by radius {
    drift = shifts[start..start + window].sum().abs() / F64(window)
    if drift > leeway / 5.0 { spoiled.extend([start, start + window / 2, start + window]) }
  }

  spoiled
}

// For each of `count` points, a share that's 0 at any of `positions`, and 1 from `reach` points
// away.
fn clear_of(positions: [Int], reach: Int, count: Int, is_closed: Bool) -> List<F64> {
  var shares = List.filled(count, 1.0)
  for position in positions {
    for away in -reach..=reach {
      i = if is_closed { (position + away).floor_mod(count - 1) } else { position + away }
      if 0 <= i < count { shares[i] = min(shares[i], F64(away.abs()) / F64(reach)) }
    }
  }

  if is_closed { shares[count - 1] = shares[0] }
  shares
}

// A blur alone shrinks every bend, so what it took away is blurred too, and put back.
fn relax(points: [Point], radius: Int, is_closed: Bool) -> List<Point> {
  blurred = blur(points, radius, is_closed)
  lost = blur(List.filled_by(points.size, i => points[i] - blurred[i]), radius, is_closed)
  List.filled_by(points.size, i => blurred[i] + lost[i])
}

// Three moving averages in a row come close to a Gaussian blur.
fn blur(points: [Point], radius: Int, is_closed: Bool) -> List<Point> {
  var blurred: List<Point> = points
  for _ in 0..3 { blurred = moving_average(blurred, radius, is_closed) }
  blurred
}

fn moving_average(points: [Point], radius: Int, is_closed: Bool) -> List<Point> {
  var sum = Point.zero(), averages = List<Point>()
  for i in -radius..radius { sum += continued(points, i, is_closed) }
  for i in 0..points.size {
    sum += continued(points, i + radius, is_closed)
    averages.push(sum / F64(2 * radius + 1))
    sum -= continued(points, i - radius, is_closed)
  }

  averages
}

// An open path is continued by turning it about each end, so that a blur leaves the ends in place.
fn continued(points: [Point], i: Int, is_closed: Bool) -> Point {
  last = points.size - 1
  if 0 <= i <= last { return points[i] }
  if is_closed { return points[i.floor_mod(last)] }
  if i < 0 { points[0] * 2.0 - points[-i] } else { points[last] * 2.0 - points[2 * last - i] }
}
