// A rough stroke, exactly as it was drawn, and the curve that it was aiming for.
import ./corner { corners, straight_sided_corners, straightness }
import ./curve { Curve }
import ./fidelity { fit_of, passes_near, widest_miss }
import ./geometry { Point }
import ./ink { ink_through }
import ./meeting { meeting }
import ./smoothing { smooth }

pub type Stroke {
  // A sketch numbers its strokes from 0, in the order that they were drawn.
  pub readonly key id: Int,
  pub readonly trace: List<Point>,
  pub readonly gist: Curve,
}

pub fn Stroke.new(id: Int, trace: [Point], grain: F64) -> Stroke {
  require not trace.is_empty()
  claim result.id == id and identical(result.trace, trace)

  Stroke { id, trace, gist: held_to(gist_of(Curve.through(trace, grain)), trace, grain) }
}

// A scribble can be mistaken for a loop, and lose its loose ends. It's then only smoothed, or
// failing that, left as it is.
pub fn held_to(take line: Curve, trace: [Point], grain: F64) -> Curve {
  require not trace.is_empty()
  claim keeps_to(result, trace) or identical(result, Curve.through(trace, grain))
  claim if keeps_to(line, trace) { identical(result, line) }

  if keeps_to(line, trace) { return line }
  whole = Curve.through(trace, grain)
  steady = smooth(whole)
  if keeps_to(steady, trace) { steady } else { whole }
}

pub fn keeps_to(line: Curve, trace: [Point]) -> Bool {
  passes_near(line, trace, widest_miss * line.wobble())
}

// Whether two strokes cross or fork. Putting the earlier first makes the answer the same both ways.
pub fn clash(a: Stroke, b: Stroke) -> Bool {
  if a.id == b.id { return false }
  if a.id < b.id { meeting(a.gist, b.gist).is_clash() } else { meeting(b.gist, a.gist).is_clash() }
}

// Someone who scrubs back and forth without lifting the pencil has made several tries in one
// stroke. A zigzag or a handwritten m turns back too, but its legs go to different places.
fn gist_of(whole: Curve) -> Curve {
  if whole.is_dot() { return whole }
  curve = without_hooks(whole)
  legs = legs_of(curve)
  if legs.size > 1 {
    line = ink_through(legs)
    if legs.all(leg => retraces(leg, line)) and fit_of(line, legs, curve.wobble()) == :faithful {
      return line
    }
  }

  ink_through([curve])
}

fn retraces(leg: Curve, line: Curve) -> Bool {
  line.feet_of(leg).all(foot => foot.distance <= 0.8 * line.wobble())
    and line.length() > 6.0 * line.wobble()
}

// A pencil often skids sideways as it lands or lifts. A stroke that was already bending, as round
// the tip of an oval, meant to turn.
fn without_hooks(curve: Curve) -> Curve {
  longest_hook = min(3, curve.steps() / 8)
  turns = corners(curve).map(corner => corner.at)
  start = turns.first_where(i => i <= longest_hook and is_straight_at(curve, i + 2)) else 0
  end = turns.last_where(i => i >= curve.steps() - longest_hook and is_straight_at(curve, i - 2))
    else curve.steps()

  // Spacing a curve out again wears down its corners.
  if start == 0 and end == curve.steps() { return curve }
  Curve.through(curve.points[start..=end], curve.grain)
}

fn is_straight_at(curve: Curve, i: Int) -> Bool { straightness(curve, i, 2) > 0.94 }

// Cuts a curve wherever it turns right back on itself. Straight sides that open by more than 30
// degrees are a corner, and can't be two tries.
fn legs_of(curve: Curve) -> List<Curve> {
  open = straight_sided_corners(curve).filter(corner => straightness(curve, corner.at, 9) > -0.87)
  var legs = List<Curve>(), start = 0
  for i in 1..=curve.steps() {
    is_cut = i - start > 3 and turns_back(curve, i) and open.all(each => (each.at - i).abs() > 2)
    if is_cut or i == curve.steps() {
      legs.push(Curve.through(curve.points[start..=i], curve.grain))
      start = i
    }
  }

  legs
}

fn turns_back(curve: Curve, i: Int) -> Bool {
  here = straightness(curve, i, 4)
  here < -0.5 and here <= straightness(curve, i - 1, 4) and here <= straightness(curve, i + 1, 4)
}
