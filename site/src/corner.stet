// Finds where a curve turns all at once, and tells that from a bend or a tremble.
import ./curve { Curve }
import ./geometry { Point, direction, distance }
import ./sides { Side, apexes_at, meeting_point }

// The position of the curve's nearest point, and the place where the corner's two sides meet.
pub data Corner { at: Int, tip: Point }

// The cosine of 50 degrees. A turn that's this abrupt is a corner, even if a side is short or bent.
const abrupt_turn = 0.64

// In steps. Corners that are this close are the same one.
const corner_width = 3.0

// A curve's corners, in order. Those that are `known` to be there count, however they look.
pub fn corners(curve: Curve, known: [Corner] = []) -> List<Corner> {
  distinct(straight_sided_corners(curve) + known + abrupt_corners(curve), curve)
}

// Even spacing cuts across a corner. These are the curve's points, with each corner put back.
pub fn sharpened(curve: Curve, found: [Corner]) -> List<Point> {
  var points = curve.points
  for corner in found { points[corner.at] = corner.tip }
  if curve.is_closed { points[curve.steps()] = points[0] }
  points
}

// Puts corners in order. Of those that are the same one, the first is kept.
fn distinct(candidates: [Corner], curve: Curve) -> List<Corner> {
  var kept = List<Corner>()
  for each in candidates {
    if kept.all(other => curve.steps_between(F64(other.at), F64(each.at)).abs() > corner_width) {
      kept.push(each)
    }
  }

  kept.sorted_by(corner => corner.at)
}

// The corners that have a straight side before and after them, however blunt they are.
pub fn straight_sided_corners(curve: Curve) -> List<Corner> {
  var found = List<(F64, Corner)>()
  for i in 0..curve.steps() {
    // Most of a curve is nearly straight or turns steadily, and isn't worth a closer look.
    near = straightness(curve, i, 5)
    if near > 0.95 or turn(near) < 0.57 * turn(straightness(curve, i, 9)) { continue }
    for apex in apexes_at(curve, i) {
      nearest = [i - 1, i, i + 1].min_by(k => distance(curve.point_at(k), apex.tip)) else i
      found.push((apex.doubt, Corner { at: curve.index_of(nearest), tip: apex.tip }))
    }
  }

  distinct(found.sorted_by(each => each.0).map(each => each.1), curve)
}

pub fn abrupt_corners(curve: Curve) -> List<Corner> {
  var found = List<Corner>()
  for at in 0..curve.steps() {
    if turns_abruptly(curve, at) { found.push(Corner { at, tip: abrupt_tip(curve, at) }) }
  }

  found
}

fn turns_abruptly(curve: Curve, i: Int) -> Bool {
  near = straightness(curve, i, 2)
  if near > abrupt_turn { return false }
  if straightness(curve, i - 1, 2) < near or straightness(curve, i + 1, 2) < near { return false }

  // A tight bend, such as the end of a thin oval, goes on turning, and a corner doesn't.
  if turn(near) < 0.7 * turn(straightness(curve, i, 7)) { return false }
  straightness(curve, i - 3, 1) > 0.94 or straightness(curve, i + 3, 1) > 0.94
}

fn abrupt_tip(curve: Curve, i: Int) -> Point {
  (before, after) = (curve.point_at(i - 1), curve.point_at(i + 1))
  arriving = Side { through: before, heading: direction(curve.point_at(i - 3), before) }
  leaving = Side { through: after, heading: direction(after, curve.point_at(i + 3)) }
  tip = meeting_point(arriving, leaving) else curve.points[i]
  if distance(tip, curve.points[i]) < curve.step { tip } else { curve.points[i] }
}

fn turn(cosine: F64) -> F64 { cosine.clamp(-1.0, 1.0).acos() }

// The cosine of the turn at a point, as seen from `span` points before and after it.
pub fn straightness(curve: Curve, i: Int, span: Int) -> F64 {
  if not curve.is_closed and not (0 < i < curve.steps()) { return 1.0 }
  here = curve.point_at(i)
  direction(curve.point_at(i - span), here).dot(direction(here, curve.point_at(i + span)))
}
