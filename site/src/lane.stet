// How far to the side of a flick each of a line's tries lies, even where the flick doesn't reach.
// The ink leans toward whichever tries are latest, so it's no guide. Instead each try is measured
// against its neighbors, outward from the flick.
import ./course { course_along }
import ./curve { Curve }
import ./geometry { Point }

// In steps, how much of a try decides its side. It's the part that's nearest to the flick.
const deciding_steps = 12

// How far a try is to the side of the ink, at each of the ink's points that it passes.
pub type Lane { offsets: Map<Int, F64> }

pub fn Lane.of(attempt: Curve, line: Curve) -> Lane {
  course = course_along(line, attempt)
  var offsets = Map<Int, F64>()
  for i, foot in course.feet {
    from = course.feet[max(i - 1, 0)].position
    to = from + line.steps_between(from, foot.position)

    // It goes a step past each end, so that tries which only meet end to end are neighbors.
    first = from.round().to_int_clamped() - (if i == 0 { 1 } else { 0 })
    for at in first..=to.round().to_int_clamped() + 1 {
      offsets[line.index_of(at)] = foot.heading.cross(course.attempt.points[i] - foot.point)
    }
  }

  Lane { offsets }
}

// The ink's point that's level with a spot, and how far to the side of it the spot is.
fn level_with(spot: Point, line: Curve) -> (Int, F64) {
  foot = line.foot(spot)
  (line.index_of(foot.position.round().to_int_clamped()), foot.heading.cross(spot - foot.point))
}

// The nearest point to the middle of a flick where it has tries on both sides.
pub fn spot_between(lanes: [Lane], line: Curve, flick: Curve) -> Point? {
  inside_out =
    List.filled_by(flick.points.size, i => i).sorted_by(i => (2 * i - flick.steps()).abs())
  inside_out.map(i => flick.points[i]).first_where(spot => {
    (at, own) = level_with(spot, line)
    passing = lanes.filter_map(lane => lane.offsets.get(at))
    passing.any(offset => offset > own) and passing.any(offset => offset <= own)
  })
}

// How far each try is to the side of a path that goes on from a spot, midway between the tries that
// pass it on either side.
pub fn offsets_from(spot: Point, lanes: [Lane], line: Curve) -> List<F64> {
  (start, own) = level_with(spot, line)
  passing = lanes.filter_map(lane => lane.offsets.get(start))
  left = passing.filter(offset => offset <= own).max() else own
  right = passing.filter(offset => offset > own).min() else own
  nearest = lanes.map(lane => lane.offsets.keys().sorted_by(at => steps_apart(start, at, line)))
  var offsets = List.filled(lanes.size, 0.0), placed = List<Int>()
  for i in List
      .filled_by(lanes.size, i => i)
      .sorted_by(i => steps_apart(start, nearest[i][0], line)) {
    deciding = nearest[i][..min(deciding_steps, nearest[i].size)]
    offsets[i] = lanes[i].offsets[deciding[0]] - (left + right) / 2.0
    if deciding[0] != start {
      neighbors = placed.filter_map(j => Neighbor {
        offset: offsets[j],
        gap: try lanes[i].gap_from(lanes[j], deciding),
      })

      offsets[i] = offset_among(neighbors, (right - left) / 2.0) else offsets[i]
    }

    placed.push(i)
  }

  offsets
}

fn steps_apart(from: Int, to: Int, line: Curve) -> F64 {
  line.steps_between(F64(from), F64(to)).abs()
}

// How far it is to the side of another, at those of some points of the ink that both pass.
fn Lane.gap_from(self, other: Lane, positions: [Int]) -> F64? {
  gaps = positions.filter_map(at => try @offsets.get(at) - try other.offsets.get(at))
  if gaps.is_empty() { none } else { gaps.sum() / F64(gaps.size) }
}

// A try that has been placed, and how far to the side of it another is.
type Neighbor { offset: F64, gap: F64 }

// A try is level with its closest neighbor if it's `near` to that, or twice as far from any on the
// other side. If it weren't, the misses along a chain of tries would add up.
fn offset_among(neighbors: [Neighbor], near: F64) -> F64? {
  closest = try neighbors.min_by(each => each.gap.abs())
  across = neighbors.filter(each => (each.offset > 0.0) != (closest.offset > 0.0))
  other = across.min_by(each => each.gap.abs()) else closest
  if closest.gap.abs() < max(near, other.gap.abs() / 2.0) { return closest.offset }

  // Each side has an equal say, since they may draw apart.
  (closest.offset + closest.gap + other.offset + other.gap) / 2.0
}
