// The shared path of several tries. It starts as the longest of them, and grows at its ends along
// the tries that go further. It only has to put their points in order, so it may be rough.
import ./course { course_along }
import ./curve { Curve, Foot }
import ./end { End }
import ./geometry { Bounds, Point, direction, distance, ease, parallel, path_length, straight_on }

// In wobbles, how near to the spine's end a try has to pass to carry it on.
const continuing_reach = 2.5

// In wobbles of the longest try, the furthest that a loop can miss its own start by. The spine's
// own wobble grows with its length, and would close a fine spiral that's made of short strokes.
const closing_reach = 1.3

// In wobbles, how far to the side of a line a try can be and still have a say in it.
pub const widest_bundle = 4.0

// If a try is two lines that the artist joined, their other ends stay apart until a try goes on
// from one, unless they already lie on each other.
pub fn spine_of(tries: [Curve], is_joined: Bool = false) -> Curve {
  require not tries.is_empty()

  var unused = tries.sorted_by(each => each.length())
  longest = unused.remove(unused.size - 1)
  reach = closing_reach * longest.wobble()
  var spine = closed_if_loop(longest, if is_joined { longest.step } else { reach })
  while not spine.is_closed {
    longer = grown(spine, edit unused) else (bridge(spine, edit unused) else break)
    spine = closed_if_loop(longer, reach)
  }

  spine
}

// The try that fits either end most closely goes first. A looser one may be from the other side of
// a narrow shape, and will find its own stretch once the spine has got there.
fn grown(spine: Curve, edit unused: List<Curve>) -> Curve? {
  ways = [spine, spine.reversed()]
  var sequels = List<(Int, Int, Sequel)>()
  for way in 0..ways.size {
    for i, each in unused {
      if sequel(ways[way], each, is_reversed: way == 1) is some(found) {
        sequels.push((way, i, found))
      }
    }
  }

  (way, i, best) = try sequels.min_by(each => each.2.gap)
  used = unused.remove(i)
  longer = extended(ways[way], best, used.wobble())

  // A try at a V that's shifted toward its mouth sticks out a little at the other end too.
  back = longer.reversed()
  stub = sequel(back, used, is_reversed: true) else return longer
  if not (used.wobble() / 2.0 < path_length(stub.more) < used.wobble()) { return longer }
  extended(back, stub, used.wobble()).reversed()
}

fn extended(spine: Curve, next: Sequel, wobble: F64) -> Curve {
  passed = next.from.position.floor().to_int_clamped(0, spine.steps())
  kept = spine.points[..=passed] + [next.from.point]
  Curve.through(spliced(kept, next.more, wobble), spine.grain)
}

// The part of a try that goes on from a point at the spine's end, and how far apart the two were.
type Sequel { from: Foot, more: List<Point>, gap: F64 }

fn sequel(spine: Curve, other: Curve, is_reversed: Bool = false) -> Sequel? {
  reach = continuing_reach * other.wobble()
  end = End.last.point_of(spine)
  if other.is_dot() or not other.bounds.is_within(reach, Bounds { low: end, high: end }) {
    return none
  }

  passing = other.foot(end)
  if passing.room == 0.0 or passing.distance > reach { return none }

  // A try across the place where a shape's two ends meet may have as good a course to either. Both
  // ends are given the same one, or each could leave the try to the other.
  course = if is_reversed {
    course_along(spine.reversed(), other).reversed(spine)
  } else {
    course_along(spine, other)
  }

  parting = course.feet[course.last]
  more = course.attempt.points[course.last..]
  rest = (F64(spine.steps()) - parting.position) * spine.step
  if parting.distance > reach or path_length(more) < rest + spine.grain { return none }

  // A try that leaves at an angle has turned a corner, but only if it kept close until then.
  gap = mean_gap(course.overlap())
  is_turning = parting.heading.dot(course.attempt.headings[course.last]) < 0.7
  if (is_turning and gap > spine.wobble() / 2.0) or follows_gap(other, spine) { return none }
  Sequel { from: parting, more, gap }
}

fn mean_gap(feet: [Foot]) -> F64 { feet.map(foot => foot.distance).sum() / F64(feet.size) }

// Adds `more` to a path, easing across the sideways gap between them.
pub fn spliced(path: [Point], more: [Point], wobble: F64) -> List<Point> {
  gap = path[path.size - 1] - more[0]
  var points: List<Point> = path, walked = 0.0
  for i in 1..more.size {
    walked += distance(more[i - 1], more[i])
    points.push(more[i] + gap * (1.0 - ease(walked / (3.0 * wobble))))
  }

  points
}

// Jumps the shortest gap from an end of the spine to an end of a try that it doesn't pass yet. The
// others are kept, since one may be beside the wrong stretch for now.
//
// A gap that the artist joined never gets here, since join.stet has made one try of its two sides.
// This is for the gaps that no join tells of:
// - A split has taken strokes out of the middle of a line.
// - A line was merged before joins were kept, and has to open as it did.
// - A merge lays one line over another, and a dot or a try is left past the end. merging.stet
//   refuses it if that's the whole of a line.
// - The pad is trying out strokes together, and one doesn't carry the spine on. fidelity.stet
//   keeps them apart if the jump goes where no try does.
fn bridge(spine: Curve, edit unused: List<Curve>) -> Curve? {
  unused.sort_by(each => shortest_jump(spine, each))
  next = unused.remove(
    try unused.find_where(each => follows_gap(each, spine) or not lies_along(each, spine))
  )
  joins = [
    (spine, next),
    (spine, next.reversed()),
    (spine.reversed(), next),
    (spine.reversed(), next.reversed()),
  ]
  (head, tail) = try joins.min_by(((a, b)) => jump(a, :last, b, :first))
  Curve.through(head.points + tail.points, spine.grain)
}

// Whether a try starts straight ahead of an end of the spine, and is nearer to it that way than it
// is side by side. If so, it's the next stretch, even if an earlier stretch runs beside it.
fn follows_gap(curve: Curve, spine: Curve) -> Bool {
  for from in End.all {
    for to in End.all {
      if is_straight_on(spine, from, curve, to)
          and jump(spine, from, curve, to) < mean_gap(course_along(spine, curve).overlap()) {
        return true
      }
    }
  }

  false
}

fn shortest_jump(a: Curve, b: Curve) -> F64 {
  var shortest = F64.infinity()
  for from in End.all {
    for to in End.all { shortest = min(shortest, jump(a, from, b, to)) }
  }

  shortest
}

// How far it is from an end of one curve to an end of another. Going straight on counts for half.
fn jump(a: Curve, from: End, b: Curve, to: End) -> F64 {
  distance(from.point_of(a), to.point_of(b))
    * (if is_straight_on(a, from, b, to) { 0.5 } else { 1.0 })
}

// Whether two ends point at each other, to within 30 degrees.
fn is_straight_on(a: Curve, from: End, b: Curve, to: End) -> Bool {
  across = direction(from.point_of(a), to.point_of(b))
  not b.is_closed
    and outward(a, from).dot(across) > straight_on
    and outward(b, to).dot(-across) > straight_on
}

fn outward(curve: Curve, end: End) -> Point { end.heading_of(curve) * end.outward }

// Whether most of a curve runs beside the spine, and isn't far off or past an end of it.
pub fn lies_along(curve: Curve, spine: Curve) -> Bool {
  if curve.is_dot() {
    return spine.foot(End.first.point_of(curve)).distance <= curve.wobble()
  }

  reach = widest_bundle * curve.wobble()
  var beside = 0
  for i, foot in spine.feet_of(curve) {
    is_parallel = foot.heading.dot(curve.headings[i]).abs() > parallel
    if is_parallel and foot.room > 0.0 and foot.distance <= reach { beside += 1 }
  }

  beside * 2 > curve.points.size
}

// A curve that comes round to its own start is a loop, as long as one lap stands for all of it. So
// a circle that's drawn round and round is closed, and a spiral or a 9 isn't.
fn closed_if_loop(take curve: Curve, reach: F64) -> Curve {
  if curve.is_closed or curve.is_dot() { return curve }
  (start, end) = first_lap(curve, min(reach, curve.wobble())) else return curve
  ring = Curve.through(drawn_shut(curve.points[start..=end]), curve.grain, is_closed: true)
  feet = course_along(ring, curve).feet
  if feet.all(foot => foot.distance <= 1.3 * ring.wobble()) { ring } else { curve }
}

// Where a curve first draws level with an earlier point, going the same way. That point is near
// the start, but not always at it, since a hand takes a moment to settle into a loop.
fn first_lap(curve: Curve, reach: F64) -> (Int, Int)? {
  for start in 0..=curve.steps() / 8 by 3 {
    heading = curve.headings[start]
    for end in start + 8..=curve.steps() {
      if distance(curve.points[start], curve.points[end]) > reach { continue }
      ahead = (curve.points[end] - curve.points[start]).dot(heading)
      if ahead.abs() <= 0.6 * curve.step and curve.headings[end].dot(heading) > parallel {
        return (start, end)
      }
    }
  }

  none
}

// Bends the second half of a lap until it meets the start.
fn drawn_shut(lap: [Point]) -> List<Point> {
  last = lap.size - 1
  gap = lap[0] - lap[last]
  List.filled_by(lap.size, i => lap[i] + gap * ease(2.0 * F64(i) / F64(last) - 1.0))
}
