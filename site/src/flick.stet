// What a flick means. It's a quick stroke that leaves no mark, and acts on the lines it touches.
import ./bundle { Bundle }
import ./curve { Curve }
import ./geometry { Bounds }
import ./merging { Refusal, merger_for, planned_merge }
import ./parting { leaving }
import ./sketch { Sketch }
import ./touch { touch_reach, touched }

pub type Outcome = done | missed | refused(Refusal)

// Merges all that can be merged of the lines that a flick touches. In a busy drawing it's hard to
// touch only the lines that you mean, so one that can't be merged doesn't stop the others.
pub fn merge_along(edit sketch: Sketch, flick: Curve) -> Outcome {
  claim identical(sketch.strokes, old sketch.strokes)

  ids = planned_merge(sketch.inked(), flick)
  var outcome = Outcome.missed
  for later in 1..ids.size {
    for earlier in reverse 0..later {
      (a, b) = (home(sketch, ids[earlier]), home(sketch, ids[later]))
      if a == b { continue }
      (first, second) = (min(a, b), max(a, b))
      {
        merger =
          merger_for(flick, sketch.bundles[first], sketch.bundles[second], is_alone: ids.size == 2)
        sketch.merge(first, second, merger)
      } catch refusal {
        if outcome == :missed { outcome = :refused(refusal) }
        continue
      }

      outcome = :done
    }
  }

  outcome
}

// A bundle's id, and the ids of the strokes that would leave it.
pub data Cut { bundle: Int, leaving: List<Int> }

// A flick splits just one bundle, the one that it keeps closest to.
pub fn planned_cut(bundles: [Bundle], flick: Curve) -> Cut? {
  ids = touched(bundles, flick)
  candidates = bundles.filter(bundle => bundle.strokes.size > 1 and ids.has(bundle.id()))
  nearest =
    try candidates.min_by(bundle => bundle.line.feet_of(flick).map(foot => foot.distance).sum())
  Cut { bundle: nearest.id(), leaving: leaving(nearest, flick) }
}

pub fn split_along(edit sketch: Sketch, flick: Curve) -> Bool {
  claim identical(sketch.strokes, old sketch.strokes)

  cut = planned_cut(sketch.inked(), flick) else return false
  sketch.split(home(sketch, cut.bundle), cut.leaving)
}

// The lines that a flick would lift, or if it touches no ink, the ones that it would ink again.
pub fn planned_lift(sketch: Sketch, flick: Curve) -> List<Int> {
  inked = touched(sketch.inked(), flick)
  if not inked.is_empty() { return inked }
  lifted = sketch.bundles.filter(bundle => bundle.status == :lifted)
  on_line = touched(lifted, flick)
  lifted
    .filter(bundle => on_line.has(bundle.id()) or touches_a_ghost(bundle, flick))
    .map(bundle => bundle.id())
}

fn touches_a_ghost(bundle: Bundle, flick: Curve) -> Bool {
  near = touch_reach * flick.grain
  bundle.strokes
    .filter(stroke => Bounds.around(stroke.trace).is_within(near, flick.bounds))
    .any(stroke => {
      ghost = Curve.through(stroke.trace, flick.grain)
      flick.points.any(point => ghost.foot(point).distance <= near)
    })
}

pub fn lift_along(edit sketch: Sketch, flick: Curve) -> Bool {
  claim identical(sketch.strokes, old sketch.strokes)

  ids = planned_lift(sketch, flick)
  for id in ids {
    at = home(sketch, id)
    sketch.set_lifted(at, sketch.bundles[at].status != :lifted)
  }

  not ids.is_empty()
}

fn home(sketch: Sketch, id: Int) -> Int {
  sketch.home_of(id) else panic("Every stroke is in a bundle.")
}
