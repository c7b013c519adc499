// One line through several tries. Every point of every try is put in order along their spine, and
// then pulls that part of the spine toward itself. A later try pulls harder than an earlier one.
import ./corner { Corner, abrupt_corners, corners, straight_sided_corners }
import ./course { Course, course_along }
import ./curve { Curve, Foot }
import ./end { End }
import ./geometry { Point, distance, ease }
import ./sides { least_turn }
import ./smoothing { smooth, smooth_around }
import ./spine { spine_of }

// Where a new try passes, the earlier ones keep this much of their say.
const memory = 0.55

// In wobbles, how far a try's say takes to fade out at its ends, so that the line doesn't step.
const fading_length = 1.5

// In wobbles, how far short of the line's end a try can stop and still be carried on to it.
pub const longest_carry = 2.5

// In steps, how far apart along the line two tries can turn and still mean the same corner.
const corner_spread = 7

// The share of the say that makes a corner. The latest try has enough by itself.
const corner_say = 0.4

// In steps, how far a try has to go on beyond a position to have gone through it.
const passing_room = 3.0

// The tries go from the earliest to the latest.
pub fn ink_through(tries: [Curve], is_joined: Bool = false) -> Curve {
  require not tries.is_empty()

  spine = spine_of(tries, is_joined: is_joined)
  if spine.is_dot() { return spine }

  // A lone try is its own spine, unless it went round more than once.
  if tries.size == 1 and tries[0].is_closed == spine.is_closed { return smooth(spine) }
  var stations = spine.points.map(point => Station { point })
  courses = tries.filter(each => not each.is_dot()).map(each => course_along(spine, each))
  var turned_at = List<F64>()
  for course in courses {
    turns = turns_of(course, spine, stations)
    pull(edit stations, spine, ordered_along(spine, course, turns), turns)
    turned_at.append(turns.map(turn => F64(turn.station)))
    turned_at.append(abrupt_corners(course.attempt).map(corner => course.feet[corner.at].position))
  }

  if spine.is_closed { _ = stations.pop() }
  points = stations.map(station => station.point)
  rough = Curve.through(points, spine.grain, is_closed: spine.is_closed)

  // Tries that weave can leave a corner's sides too bent for it to be found again.
  var known = List<Corner>(), steps_to = List<F64>(), walked = 0.0
  for i, station in stations {
    walked += distance(points[max(i - 1, 0)], points[i])
    steps_to.push(walked / rough.step)
    if station.sharpness < corner_say { continue }
    at = rough.index_of(steps_to[i].round().to_int_clamped())
    known.push(Corner { at, tip: station.point })
  }

  // Short tries that miss each other round a bend can average into two straight sides, and a corner
  // that nobody drew. A lone try that closes a loop has nothing to miss.
  meant = corners(rough, known: known).filter(corner => {
    position = F64(steps_to.partition_point(steps => steps < F64(corner.at) - 0.5))
    courses.size == 1
      or turned_at.any(other => spine.steps_between(position, other).abs() <= F64(corner_spread))
      or not is_passed_through(position, spine, courses)
  })

  smooth_around(rough, meant)
}

// Whether a try goes on through a position of the spine, and no other meets it there at an angle.
fn is_passed_through(position: F64, spine: Curve, courses: [Course]) -> Bool {
  var headings = List<Point>(), through = List<Point>()
  for course in courses {
    gaps = course.feet.map(foot => spine.steps_between(position, foot.position).abs())
    nearest = List.filled_by(gaps.size, i => i).min_by(i => gaps[i]) else continue
    if gaps[nearest] > passing_room { continue }
    heading = course.attempt.headings[nearest]
    headings.push(heading)
    if course.attempt.room_at(F64(nearest)) >= passing_room * spine.step { through.push(heading) }
  }

  through.any(heading => headings.all(other => heading.dot(other) > least_turn))
}

// A point of the line, how much say the tries that have passed it have had, and the share of that
// which came from tries that turned a corner here.
type Station { point: Point, weight: F64 = 0.0, sharpness: F64 = 0.0 }

fn Station.hear(edit self, point: Point, say: F64, is_corner: Bool = false) {
  @weight = @weight * (1.0 - (1.0 - memory) * say) + say
  @point = @point.mix(point, say / @weight)
  @sharpness += ((if is_corner { 1.0 } else { 0.0 }) - @sharpness) * say / @weight
}

// A try's corner, and the station that it pulls on.
type Turn { corner: Corner, station: Int }

// No two tries turn at quite the same place, and the mean of one that has turned and one that
// hasn't would be a bend. So a corner goes to the station of an earlier try's, if one is near.
fn turns_of(course: Course, spine: Curve, stations: [Station]) -> List<Turn> {
  var turns = List<Turn>()
  for corner in straight_sided_corners(course.attempt) {
    own = course.feet[corner.at].position.round().to_int_clamped()
    earlier = List
      .filled_by(2 * corner_spread + 1, k => own - corner_spread + k)
      .sorted_by(i => (i - own).abs())
      .map(i => spine.index_of(i))
      .first_where(at => stations[at].sharpness > 0.0 and turns.all(turn => turn.station != at))
    turns.push(Turn { corner, station: earlier else spine.index_of(own) })
  }

  turns
}

// A point of a try, with its position along the spine.
type Vote { position: F64, point: Point, gap: F64, say: F64 }

fn ordered_along(spine: Curve, course: Course, turns: [Turn]) -> List<Vote> {
  (attempt, feet) = (course.attempt, course.feet)
  last = attempt.steps()

  // A try that stops just short of the line's end is carried on to it. Otherwise the tip would
  // flick toward whichever try happened to be longest.
  lead_in = carried_on(spine, attempt, feet[0], feet[last], End.first.point_of(attempt))
  lead_out = carried_on(spine, attempt, feet[last], feet[0], End.last.point_of(attempt))
  fading = fading_length * attempt.wobble() / attempt.step
  var votes = lead_in.reversed()
  for i, foot in feet {
    from_start = if lead_in.is_empty() { F64(i) } else { fading }
    from_end = if lead_out.is_empty() { F64(last - i) } else { fading }
    say = if attempt.is_closed { 1.0 } else { max(ease(min(from_start, from_end) / fading), 0.01) }
    vote = Vote { position: foot.position, point: attempt.points[i], gap: foot.distance, say }
    if at_turns(vote, i, turns, spine, attempt) is some(kept) { votes.push(kept) }
  }

  votes + lead_out
}

// A corner's tip votes at its station. A point near it that falls on the wrong side has no vote.
fn at_turns(vote: Vote, i: Int, turns: [Turn], spine: Curve, attempt: Curve) -> Vote? {
  for turn in turns {
    (position, tip) = (F64(turn.station), turn.corner.tip)
    past_tip = attempt.steps_between(F64(turn.corner.at), F64(i))
    if past_tip == 0.0 {
      return Vote { ..vote, position, point: tip, gap: distance(tip, spine.points[turn.station]) }
    }

    is_near = past_tip.abs() <= F64(corner_spread + 1)
    if is_near and past_tip * spine.steps_between(position, vote.position) <= 0.0 { return none }
  }

  vote
}

// Votes for the rest of the spine beyond one end of a try, if there's only a little of it.
fn carried_on(spine: Curve, attempt: Curve, end: Foot, other_end: Foot, tip: Point) -> List<Vote> {
  if spine.is_closed { return [] }
  passed = end.position.floor().to_int_clamped(0, spine.steps())
  rest = if end.position > other_end.position {
    List.filled_by(spine.steps() - passed + 1, i => min(passed + i + 1, spine.steps()))
  } else {
    List.filled_by(passed + 1, i => passed - i)
  }

  if F64(rest.size) * spine.step > longest_carry * attempt.wobble() { return [] }
  rest.map(i => Vote {
    position: F64(i),
    point: spine.points[i] + (tip - end.point),
    gap: end.distance,
    say: 1.0,
  })
}

// Each station between two neighboring votes hears the point that's level with it.
fn pull(edit stations: List<Station>, spine: Curve, votes: [Vote], turns: [Turn]) {
  var last_heard = -1
  for v in 1..votes.size {
    (from, to) = (votes[v - 1], votes[v])
    span = spine.steps_between(from.position, to.position)

    // Inside a corner the position jumps a little. A longer jump is to another part of the line.
    stride = (to.point - from.point).length()
    if span == 0.0 or span.abs() * spine.step > 3.0 * (stride + from.gap + to.gap) { continue }
    for position in whole_numbers(from.position, from.position + span) {
      at = spine.index_of(position)
      if at == last_heard { continue }
      share = (F64(position) - from.position) / span
      stations[at].hear(
        from.point.mix(to.point, share),
        from.say + (to.say - from.say) * share,
        is_corner: turns.any(turn => turn.station == at),
      )
      last_heard = at
    }
  }
}

// The whole numbers that are passed on the way from one number to another, in that order.
fn whole_numbers(from: F64, to: F64) -> List<Int> {
  if to < from { return whole_numbers(to, from).reversed() }
  first = from.ceil().to_int_clamped()
  List.filled_by(to.floor().to_int_clamped() - first + 1, i => first + i)
}
