// One line through several tries. Every point of every try is put in order along their spine, and
// then pulls that part of the spine toward itself. A later try pulls harder than an earlier one.
import ./course { Course, course_along }
import ./curve { Curve, Foot }
import ./geometry { Point, ease }
import ./smoothing { smooth }
import ./spine { spine_of }

// Where a new try passes, the earlier ones keep this much of their say.
const memory = 0.55

// In wobbles, how far a try's say takes to fade out at its ends, so that the line doesn't step.
const fading_length = 1.5

// In wobbles, how far short of the line's end a try can stop and still be carried on to it.
pub const longest_carry = 2.5

// The tries go from the earliest to the latest.
pub fn ink_through(tries: [Curve]) -> Curve {
  require not tries.is_empty()

  spine = spine_of(tries)
  if spine.is_dot() { return spine }

  // A lone try is its own spine, unless it went round more than once.
  if tries.size == 1 and tries[0].is_closed == spine.is_closed { return smooth(spine) }
  var stations = spine.points.map(point => Station { point })
  for each in tries {
    if not each.is_dot() {
      pull(edit stations, spine, ordered_along(spine, course_along(spine, each)))
    }
  }

  if spine.is_closed { _ = stations.pop() }
  smooth(
    Curve.through(stations.map(station => station.point), spine.grain, is_closed: spine.is_closed)
  )
}

// A point of the line, and how much say the tries that have passed it have had.
type Station { point: Point, weight: F64 = 0.0 }

fn Station.hear(edit self, point: Point, say: F64) {
  @weight = @weight * (1.0 - (1.0 - memory) * say) + say
  @point = @point.mix(point, say / @weight)
}

// A point of a try, with its place along the spine.
type Vote { place: F64, point: Point, gap: F64, say: F64 }

fn ordered_along(spine: Curve, course: Course) -> List<Vote> {
  (attempt, feet) = (course.attempt, course.feet)
  last = attempt.steps()

  // A try that stops just short of the line's end is carried on to it. Otherwise the tip would
  // flick toward whichever try happened to be longest.
  lead_in = carried_on(spine, attempt, feet[0], feet[last], attempt.points[0])
  lead_out = carried_on(spine, attempt, feet[last], feet[0], attempt.points[last])
  fading = fading_length * attempt.wobble() / attempt.step
  var votes = lead_in.reversed()
  for i, foot in feet {
    from_start = if lead_in.is_empty() { F64(i) } else { fading }
    from_end = if lead_out.is_empty() { F64(last - i) } else { fading }
    say = if attempt.is_closed { 1.0 } else { max(ease(min(from_start, from_end) / fading), 0.01) }
    votes.push(Vote { place: foot.place, point: attempt.points[i], gap: foot.distance, say })
  }

  votes + lead_out
}

// Votes for the rest of the spine beyond one end of a try, if there's only a little of it.
fn carried_on(spine: Curve, attempt: Curve, end: Foot, other_end: Foot, tip: Point) -> List<Vote> {
  if spine.is_closed { return [] }
  passed = end.place.floor().to_int_clamped(0, spine.steps())
  rest = if end.place > other_end.place {
    List.filled_by(spine.steps() - passed + 1, i => min(passed + i + 1, spine.steps()))
  } else {
    List.filled_by(passed + 1, i => passed - i)
  }

  if F64(rest.size) * spine.step > longest_carry * attempt.wobble() { return [] }
  rest.map(i => Vote {
    place: F64(i),
    point: spine.points[i] + (tip - end.point),
    gap: end.distance,
    say: 1.0,
  })
}

// Each station between two neighboring votes hears the point that's level with it.
fn pull(edit stations: List<Station>, spine: Curve, votes: [Vote]) {
  var last_heard = -1
  for v in 1..votes.size {
    (from, to) = (votes[v - 1], votes[v])
    span = spine.steps_between(from.place, to.place)

    // Inside a corner the place jumps a little. A longer jump is to another part of the line.
    stride = (to.point - from.point).length()
    if span == 0.0 or span.abs() * spine.step > 3.0 * (stride + from.gap + to.gap) { continue }
    for place in whole_numbers(from.place, from.place + span) {
      at = spine.index_of(place)
      if at == last_heard { continue }
      share = (F64(place) - from.place) / span
      stations[at].hear(from.point.mix(to.point, share), from.say + (to.say - from.say) * share)
      last_heard = at
    }
  }
}

// The whole numbers that are passed on the way from one number to another, in that order.
fn whole_numbers(from: F64, to: F64) -> List<Int> {
  if to < from { return whole_numbers(to, from).reversed() }
  first = from.ceil().to_int_clamped()
  List.filled_by(to.floor().to_int_clamped() - first + 1, i => first + i)
}
