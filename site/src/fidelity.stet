// Judges a finished line against the tries that it stands for, however it was worked out.
import ./course { course_along }
import ./curve { Curve }
import ./geometry { Point, distance }
import ./ink { longest_carry }

// From best to worst. A bridged line is faithful, except that it crosses a gap where no try goes.
pub type Fit = faithful | bridged | astray

// In wobbles. Passes that are further apart than this aren't tries at the same stretch.
pub const widest_miss = 1.6

// In wobbles, how far apart the outermost tries can be, however many others lie between them.
const widest_spread = 2.0

// In pixels, how far smoothing can move a line to the outside of all its tries.
const leeway = 8.0

// A line is smoothed at the zoom of its longest try, which would lose the detail of one that was
// drawn much closer up. Beyond this many times as close, a try can go over a line, but not carry
// it on.
const closest_zoom = 2.0

// A line is faithful if each try keeps near one stretch of it from end to end, and all of it is on
// a try or between two that are near each other. Nowhere do the tries spread like a fork's arms.
pub fn fit_of(line: Curve, tries: [Curve], wobble: F64) -> Fit {
  widest = widest_miss * wobble
  var flanks = List.filled(line.points.size, Flanks {})
  for each in tries {
    course = course_along(line, each)
    is_close_up = each.grain * closest_zoom < line.grain
    for i, foot in course.feet {
      offset = course.attempt.points[i] - foot.point

      // A try may be beside the line, but what's beyond an end of it would have no ink.
      sticks_out = foot.room == 0.0 and foot.heading.dot(offset).abs() > wobble / 2.0
      if foot.distance > widest or sticks_out { return :astray }

      // Each point answers for the line back to the last one's foot, with a step to spare each way.
      from = course.feet[max(i - 1, 0)].position
      to = from + line.steps_between(from, foot.position)
      for position in from.floor().to_int_clamped() - 1..=to.ceil().to_int_clamped() + 1 {
        edit here = flanks[line.index_of(position)]
        here.add(foot.distance, is_left: foot.heading.cross(offset) < 0.0)
        if not is_close_up { here.is_at_its_zoom = true }
      }
    }
  }

  var fit = Fit.faithful
  for i in 0..line.steps() {
    is_passed = flanks[i].left is not none or flanks[i].right is not none
    if is_passed and not flanks[i].is_at_its_zoom { return :astray }
    match (flanks[i].left, flanks[i].right) {
      (some(left), some(right)) => {
        if left.nearest + right.nearest > widest { return :astray }
        if left.furthest + right.furthest > widest_spread * wobble { return :astray }
      }
      (some(gaps), none) | (none, some(gaps)) => {
        // At a tip, the tries that stop short still have their say.
        is_tip = line.room_at(F64(i)) <= longest_carry * wobble
        if gaps.nearest > leeway * line.grain and not is_tip { return :astray }
      }
      (none, none) => fit = :bridged
    }
  }

  fit
}

// Whether a line passes within `reach` of all of a path, give or take a pixel. Unlike a fit, this
// can be asked of a stroke just as it was drawn.
pub fn passes_near(line: Curve, path: [Point], reach: F64) -> Bool {
  least_stride = max(line.grain, line.step / 4.0)
  var ahead = 0.0
  for i, to in path {
    from = path[max(i - 1, 0)]
    span = distance(from, to)
    while ahead <= span {
      spot = if span == 0.0 { to } else { from.mix(to, ahead / span) }
      spare = reach - line.foot(spot).distance
      if not (spare >= 0.0) { return false }

      // The path can't get out of reach any sooner.
      ahead += max(spare, least_stride)
    }

    ahead -= span
  }

  true
}

// How far it is from a point of the line to the tries on each side, and whether any of them was
// drawn at about the line's own zoom.
type Flanks { left: Gaps? = none, right: Gaps? = none, is_at_its_zoom: Bool = false }
type Gaps { nearest: F64, furthest: F64 }

fn Flanks.add(edit self, gap: F64, is_left: Bool = false) {
  edit side = if is_left { @left } else { @right }
  known = side else Gaps { nearest: gap, furthest: gap }
  side = Gaps { nearest: min(known.nearest, gap), furthest: max(known.furthest, gap) }
}
