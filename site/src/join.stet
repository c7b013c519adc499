// Where the artist joined one line to another, end to end. It's kept, since the strokes alone don't
// say which of their ends were meant.
import json { Json }
import ./corner { corners, sharpened }
import ./curve { Curve }
import ./end { End, ends_of }
import ./geometry { Point, distance }
import ./ink { ink_through }
import ./sides { Side, least_turn, meeting_point, whole_side }
import ./spine { spliced }
import ./stroke { Stroke }
import ./track { hair }

// The ids of the strokes of one of the two lines, and where its end was.
pub data Part { strokes: List<Int>, end: Point }
pub data Join { first: Part, second: Part }

pub Part is Json
pub Join is Json

// The cosine of 40 degrees. Two ends that pass each other more steeply don't overlap.
const steepest_overlap = 0.766

// In pixels, how far from a corner its sides can stop. README.md promises 20, which leaves one to
// spare.
pub const corner_reach = 21.0

// What's left of a join once a split has taken all but some strokes. It needs one on each side.
pub fn Join.among(self, ids: [Int]) -> Join? {
  Join { first: try @first.among(ids), second: try @second.among(ids) }
}

fn Part.among(self, ids: [Int]) -> Part? {
  strokes = @strokes.filter(id => ids.has(id))
  if strokes.is_empty() { none } else { Part { ..self, strokes } }
}

// A stroke, or two lines that have been joined. Those go by the id of their latest stroke.
type Try { id: Int, curve: Curve, is_joined: Bool = false }

// Each join, from the earliest, makes one try of the two lines that it joined. So they keep their
// shapes, and later strokes are ordered along them.
pub fn ink_joined(strokes: [Frozen<Stroke>], joins: [Join]) -> Curve {
  var tries = strokes.map(stroke => Try { id: stroke.id, curve: stroke.gist })
  for join in joins {
    ids = join.first.strokes + join.second.strokes
    head = join.first.line(tries) else continue
    tail = join.second.line(tries) else continue
    id = ids.max() else continue
    tries.retain(each => not ids.has(each.id))
    tries.push(Try { id, curve: joined(head, tail.reversed()), is_joined: true })
  }

  ink_of(tries)
}

fn ink_of(tries: [Try]) -> Curve {
  ink_through(
    tries.sorted_by(each => each.id).map(each => each.curve),
    is_joined: tries.any(each => each.is_joined),
  )
}

// It runs toward the end that was joined. It's none if it has no strokes, or no ends.
fn Part.line(self, tries: [Try]) -> Curve? {
  own = tries.filter(each => @strokes.has(each.id))
  if own.is_empty() { return none }

  // Inking a line again for each join would wear it down.
  line = if own is [lone] { lone.curve } else { ink_of(own) }
  [start, stop] = ends_of(line) else return none
  if distance(start, @end) < distance(stop, @end) { line.reversed() } else { line }
}

// One path, that goes on from the last end of one line to the first of another.
fn joined(head: Curve, tail: Curve) -> Curve {
  (before, after) = (sharpened(head, corners(head)), sharpened(tail, corners(tail)))
  longer = if head.length() >= tail.length() { head } else { tail }
  points = if corner_between(head, tail) is some(tip) {
    short_of(tip, before) + [tip] + short_of(tip, after.reversed()).reversed()
  } else if overlap(head, tail) is some(steps) {
    spliced(before, after[steps..], min(head.wobble(), tail.wobble()))
  } else {
    before + after
  }

  Curve.through(points, longer.grain)
}

// The corner that the last end of one line and the first of another would make, if both are
// straight, and stop near it on either side.
pub fn corner_between(head: Curve, tail: Curve) -> Point? {
  // The turn is taken at the very ends, since the sides of a gentle arc have some of their own.
  if End.last.heading_of(head).dot(End.first.heading_of(tail)) > least_turn { return none }
  tip = try meeting_point(try last_side(head), try last_side(tail.reversed()))
  if distance(tip, End.last.point_of(head)) > corner_reach * head.grain { return none }
  if distance(tip, End.first.point_of(tail)) > corner_reach * tail.grain { return none }
  tip
}

// The last stretch of a line, after any corner, if it's straight.
fn last_side(line: Curve) -> Side? {
  if line.is_dot() { return none }
  steps = (whole_side * line.grain / line.step).round().to_int_clamped(1, line.steps())
  after_corner = corners(line).last().map(corner => corner.at + 1) else 0
  Side.straight_along(line.points[max(line.steps() - steps, after_corner)..], line.grain)
}

// A path, without any of its last points that have gone past a corner.
fn short_of(tip: Point, path: [Point]) -> List<Point> {
  var kept: List<Point> = path
  while kept is [.., before, last] and (tip - last).dot(last - before) <= 0.0 { _ = kept.pop() }
  kept
}

// If the last end of one line has gone past the first of another, and they're going the same way,
// how many steps of the second it has passed.
pub fn overlap(head: Curve, tail: Curve) -> Int? {
  _ = try steps_passed(tail.reversed(), head.reversed())
  steps_passed(head, tail)
}

fn steps_passed(head: Curve, tail: Curve) -> Int? {
  end = End.last.point_of(head)
  if (end - End.first.point_of(tail)).dot(End.first.heading_of(tail)) <= hair { return none }
  for i in 0..tail.steps() {
    if distance(end, tail.points[i + 1]) < distance(end, tail.points[i]) { continue }
    return if End.last.heading_of(head).dot(tail.headings[i]) > steepest_overlap { i } else { none }
  }

  none
}
