// Whether a curve has two straight sides that meet in a point. From close up a blunt corner looks
// like a tremble, and from far off like a bend, so a line is fitted to the whole of each side.
import ./curve { Curve }
import ./geometry { Point, distance }

// The cosine of 37 degrees. README.md promises 40, which leaves a shaky hand some to spare.
pub const least_turn = 0.8

// How many steps of each side to look at, and how many pixels of tremble they can have and still be
// straight. A short stretch has to be steadier, or part of a tremble could pass for it.
const looks = [(9, 0.4), (13, 0.7), (17, 1.6)]

// The tip is what's in question, so the sides are taken to start this many steps from it.
const clearance = 3

// In pixels, how far the points near a tip can cut inside it, beyond what tremble explains.
const rounding = 0.5

// In pixels, how much of the end of a line shows whether it's straight, and how far it can stray.
pub const whole_side = 40.0
const side_tremble = 0.35

// Where two sides meet. The doubt is how far the curve strays from them, for their length.
pub data Apex { tip: Point, doubt: F64 }

// What each look finds beside the curve's point at `i`.
pub fn apexes_at(curve: Curve, i: Int) -> List<Apex> {
  var found = List<Apex>()
  for (steps, most_tremble) in looks {
    // A stroke may stop halfway along one side, and leave the rest of it to another.
    back = if curve.is_closed { steps } else { min(steps, i) }
    ahead = if curve.is_closed { steps } else { min(steps, curve.steps() - i) }
    if max(back, ahead) < steps or min(back, ahead) < steps / 2 { break }
    points = List.filled_by(back + 1 + ahead, k => curve.point_at(i - back + k))
    misfit = misfit_of_sides(points, back, most_tremble, curve.grain) else continue

    // The crest of a wave has nearly straight sides too, but a smooth bend fits it about as well.
    if misfit > 0.85 * misfit_of_bend(points) { continue }

    // A side may bow a little, so its far end has no say in where the tip is.
    before = Side.along(points[max(back - (steps - 4), 0)..back])
    after = Side.along(points[back + 1..=back + min(steps - 4, ahead)])
    tip = meeting_point(before, after) else continue
    doubt = (misfit / F64(points.size)).sqrt() / F64(points.size)
    if is_beside(tip, curve, i) { found.push(Apex { tip, doubt }) }
  }

  found
}

// The sum of the squares of the distances from some points to two sides. It's none unless they go
// straight to the one at `middle`, turn there, and go straight on.
fn misfit_of_sides(points: [Point], middle: Int, most_tremble: F64, grain: F64) -> F64? {
  (head, tail) = (points[..=middle - clearance], points[middle + clearance..])
  (before, after) = (Side.along(head), Side.along(tail))
  if before.heading.dot(after.heading) > least_turn { return none }

  misfit = before.misfit(head) + after.misfit(tail)
  tremble = (misfit / F64(head.size + tail.size)).sqrt()
  if tremble > most_tremble * grain { return none }

  inward = if before.heading.cross(after.heading) > 0.0 { 1.0 } else { -1.0 }
  cuts = points[head.size..middle + clearance].map(
    each => min(inward * before.offset(each), inward * after.offset(each))
  )
  if cuts.sum() / F64(cuts.size) > rounding * grain + 2.0 * tremble { return none }
  misfit + squares(cuts)
}

// There's half a step to spare, so that a tip between two points isn't turned down by both.
fn is_beside(tip: Point, curve: Curve, i: Int) -> Bool {
  rival = min(distance(tip, curve.point_at(i - 1)), distance(tip, curve.point_at(i + 1)))
  distance(tip, curve.points[i]) < min(rival, curve.step) + curve.step / 2.0
}

// The sum of the squares of the distances from some points to the quartic that fits them best.
// Each power is made independent of the lower ones, so that its part can be taken out by itself.
fn misfit_of_bend(points: [Point]) -> F64 {
  var rest: List<Point> = points, terms = List<List<F64>>()
  for power in 0..=4 {
    var term = List.filled_by(points.size, k => (F64(k) / F64(points.size) - 0.5).powi(power))
    for lower in terms {
      overlap = List.filled_by(term.size, k => term[k] * lower[k]).sum() / squares(lower)
      for k in 0..term.size { term[k] -= overlap * lower[k] }
    }

    var sum = Point.zero()
    for k, each in rest { sum += each * term[k] }
    part = sum / squares(term)
    for k in 0..rest.size { rest[k] -= part * term[k] }
    terms.push(term)
  }

  rest.map(each => each.length_squared()).sum()
}

fn squares(numbers: [F64]) -> F64 { numbers.map(each => each * each).sum() }

pub data Side { through: Point, heading: Point }

// The line that best fits some evenly spaced points.
fn Side.along(points: [Point]) -> Side {
  var sum = Point.zero(), drift = Point.zero()
  for k, each in points {
    sum += each
    drift += each * F64(2 * k + 1 - points.size)
  }

  Side { through: sum / F64(points.size), heading: drift.normalize_or_zero() }
}

// The side that some evenly spaced points make, if they're straight. A short one has to be
// steadier, or a piece of a tight bend would pass for it.
pub fn Side.straight_along(points: [Point], grain: F64) -> Side? {
  side = Side.along(points)
  share = distance(points[0], points[points.size - 1]) / (whole_side * grain)
  tremble = (side.misfit(points) / F64(points.size)).sqrt()
  if tremble <= side_tremble * grain * min(share * share, 1.0) { side } else { none }
}

fn Side.offset(self, point: Point) -> F64 { @heading.cross(point - @through) }

fn Side.misfit(self, points: [Point]) -> F64 { squares(points.map(each => @offset(each))) }

// It's none if the sides are too nearly parallel to tell.
pub fn meeting_point(a: Side, b: Side) -> Point? {
  sine = a.heading.cross(b.heading)
  if sine.abs() < 0.1 { none } else { a.through + a.heading * (b.offset(a.through) / sine) }
}
