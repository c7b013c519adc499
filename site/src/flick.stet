// What a flick means. It's a quick stroke that leaves no mark, and acts on the lines it touches.
import ./bundle { Bundle }
import ./curve { Curve }
import ./finish { End, reach_of }
import ./gap { flicked_gap }
import ./gathering { Refusal }
import ./geometry { Bounds, Point }
import ./parting { leaving }
import ./sketch { Sketch }

// In pixels, how near to a line counts as touching it.
pub const touch_reach = 9.0

// The ids of the bundles whose lines a flick touches, in the order that it reaches them.
pub fn touched(bundles: [Bundle], flick: Curve) -> List<Int> {
  near = touch_reach * flick.grain
  var found = List<(Int, Int)>()
  for bundle in bundles {
    if not bundle.line.bounds.is_within(near + reach_of(bundle.line), flick.bounds) { continue }
    tails =
      End.all.filter_map(end => Curve.through((try bundle.finish.at(end).tail).points, flick.grain))
    at = flick.points.find_where(point => {
      bundle.line.foot(point).distance <= near
        or tails.any(tail => tail.foot(point).distance <= near)
    }) else continue

    found.push((at, bundle.id()))
  }

  found.sorted().map(each => each.1)
}

pub type Outcome = done | missed | refused(Refusal)

// The ids of the lines that a flick would try to merge. One that goes from the end of one line to
// the end of another leaves out any that it only crosses on the way.
pub fn planned_merge(bundles: [Bundle], flick: Curve) -> List<Int> {
  ids = touched(bundles, flick)
  lines = bundles.filter(bundle => ids.has(bundle.id()))
  first = bundle_at(End.first.point_of(flick), lines) else return ids
  last = bundle_at(End.last.point_of(flick), lines) else return ids
  gap = flicked_gap(first.line, last.line, flick) else return ids
  if first.id() == last.id() or not gap.is_passed_by(flick) or gap.is_flicked_abreast(flick) {
    return ids
  }

  links = lines.filter(bundle => is_link(bundle.line, flick)).map(bundle => bundle.id())
  ids.filter(id => id == first.id() or id == last.id() or links.has(id))
}

// The line that's nearest to a spot, if it's within its reach.
fn bundle_at(spot: Point, bundles: [Bundle]) -> read Bundle? {
  nearest = try bundles.min_by(bundle => bundle.line.foot(spot).distance)
  if nearest.line.foot(spot).distance <= reach_of(nearest.line) { nearest } else { none }
}

// Whether a flick goes along the whole of a line, as it does along a row of dashes.
fn is_link(line: Curve, flick: Curve) -> Bool {
  not line.is_closed
    and flick.feet_of(line).all(foot => foot.distance <= 2.0 * touch_reach * flick.grain)
}

// Merges all that can be merged of the lines that a flick touches. In a busy drawing it's hard to
// touch only the lines that you mean, so one that can't be merged doesn't stop the others.
pub fn merge_along(edit sketch: Sketch, flick: Curve) -> Outcome {
  claim identical(sketch.strokes, old sketch.strokes)

  ids = planned_merge(sketch.inked(), flick)
  var outcome = Outcome.missed
  for later in 1..ids.size {
    for earlier in reverse 0..later {
      (a, b) = (home(sketch, ids[earlier]), home(sketch, ids[later]))
      if a == b { continue }
      sketch.merge(min(a, b), max(a, b), flick, is_alone: ids.size == 2) catch refusal {
        if outcome == :missed { outcome = :refused(refusal) }
        continue
      }

      outcome = :done
    }
  }

  outcome
}

// A bundle's id, and the ids of the strokes that would leave it.
pub data Cut { bundle: Int, leaving: List<Int> }

// A flick splits just one bundle, the one that it keeps closest to.
pub fn planned_cut(bundles: [Bundle], flick: Curve) -> Cut? {
  ids = touched(bundles, flick)
  candidates = bundles.filter(bundle => bundle.strokes.size > 1 and ids.has(bundle.id()))
  nearest =
    try candidates.min_by(bundle => bundle.line.feet_of(flick).map(foot => foot.distance).sum())
  Cut { bundle: nearest.id(), leaving: leaving(nearest, flick) }
}

pub fn split_along(edit sketch: Sketch, flick: Curve) -> Bool {
  claim identical(sketch.strokes, old sketch.strokes)

  cut = planned_cut(sketch.inked(), flick) else return false
  sketch.split(home(sketch, cut.bundle), cut.leaving)
}

// The lines that a flick would lift, or if it touches no ink, the ones that it would ink again.
pub fn planned_lift(sketch: Sketch, flick: Curve) -> List<Int> {
  inked = touched(sketch.inked(), flick)
  if not inked.is_empty() { return inked }
  lifted = sketch.bundles.filter(bundle => bundle.status == :lifted)
  on_line = touched(lifted, flick)
  lifted
    .filter(bundle => on_line.has(bundle.id()) or touches_a_ghost(bundle, flick))
    .map(bundle => bundle.id())
}

fn touches_a_ghost(bundle: Bundle, flick: Curve) -> Bool {
  near = touch_reach * flick.grain
  bundle.strokes
    .filter(stroke => Bounds.around(stroke.trace).is_within(near, flick.bounds))
    .any(stroke => {
      ghost = Curve.through(stroke.trace, flick.grain)
      flick.points.any(point => ghost.foot(point).distance <= near)
    })
}

pub fn lift_along(edit sketch: Sketch, flick: Curve) -> Bool {
  claim identical(sketch.strokes, old sketch.strokes)

  ids = planned_lift(sketch, flick)
  for id in ids {
    at = home(sketch, id)
    sketch.set_lifted(at, sketch.bundles[at].status != :lifted)
  }

  not ids.is_empty()
}

fn home(sketch: Sketch, id: Int) -> Int {
  sketch.home_of(id) else panic("Every stroke is in a bundle.")
}
