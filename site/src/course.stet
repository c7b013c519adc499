// Which stretch of a line a try was aiming for. Where a line comes back near itself, the nearest
// spot to one of the try's points may be across the shape. So the try is followed as a whole: it
// goes along the line one way, and never jumps to another part of it.
import ./curve { Curve, Foot }
import ./end { End }
import ./geometry { distance }

pub data Course {
  // The try, turned so that it runs the same way as the line.
  attempt: Curve,
  // The spot on the line for each of its points.
  feet: List<Foot>,
  // Any points before the first or after the last have gone past an end of the line.
  first: Int,
  last: Int,
}

// In wobbles, how much of a line a try can pass in one step, as it does when it cuts a corner.
pub const longest_skip = 4.0

// A scribble comes near itself all over, and the surest few places are enough to start from.
const most_starts = 3

pub fn course_along(line: Curve, attempt: Curve) -> Course {
  var footholds = footholds_on(line, attempt), courses = List<Course>()
  while courses.size < most_starts and footholds.first() is some(start) {
    course = course_from(start, line, attempt)

    // It's only worth starting again where the try comes closer to a different stretch.
    footholds = footholds[1..].filter(each => {
      taken = course.feet[if start.is_backward { attempt.steps() - each.at } else { each.at }]
      each.foot.room > 0.0 and each.doubt < min(taken.distance - line.grain, attempt.wobble())
    })

    courses.push(course)
  }

  courses.max_by(course => course.closeness()) else panic("A curve has points.")
}

// The same course, on the line turned round.
pub fn Course.reversed(self, line: Curve) -> Course {
  Course {
    attempt: @attempt.reversed(),
    feet: @feet.reversed().map(foot => Foot {
      ..foot,
      heading: -foot.heading,
      position: F64(line.steps()) - foot.position,
    }),
    first: @attempt.steps() - @last,
    last: @attempt.steps() - @first,
  }
}

// The feet of the part of the try that's beside the line.
pub fn Course.overlap(self) -> [Foot] { @feet[@first..=@last] }

// A short overlap that's tight counts for more than a long one that's loose.
fn Course.closeness(self) -> F64 {
  @overlap().map(foot => 1.0 - (foot.distance / @attempt.wobble()).sqrt()).sum()
}

// A point of a try, and the nearest spot to it on the whole line.
type Foothold { at: Int, foot: Foot, is_backward: Bool, doubt: F64 }

// The surest come first.
fn footholds_on(line: Curve, attempt: Curve) -> List<Foothold> {
  var footholds = List<Foothold>()
  gaps = max(attempt.steps() / 8, 3)
  for k in 0..=gaps {
    at = attempt.steps() * k / gaps
    foot = line.foot(attempt.points[at], heading: attempt.headings[at])
    agreement = foot.heading.dot(attempt.headings[at])
    doubt = foot.distance + attempt.wobble() * (1.0 - agreement.abs())
    footholds.push(Foothold { at, foot, is_backward: agreement < 0.0, doubt })
  }

  footholds.sorted_by(each => (each.foot.room == 0.0, each.doubt.ordered_bits()))
}

fn course_from(foothold: Foothold, line: Curve, given: Curve) -> Course {
  attempt = if foothold.is_backward { given.reversed() } else { given }
  start = if foothold.is_backward { given.steps() - foothold.at } else { foothold.at }
  skip = longest_skip * max(line.wobble(), attempt.wobble())
  var feet = List.filled(attempt.points.size, foothold.foot)
  for i in start + 1..feet.size {
    feet[i] = line.next_foot(feet[i - 1], skip, attempt.points[i], attempt.headings[i])
  }

  for i in reverse 0..start {
    feet[i] = line.next_foot(feet[i + 1], -skip, attempt.points[i], attempt.headings[i])
  }

  first = passing(:first, line, attempt, feet[..=start]) else 0
  last = passing(:last, line, attempt, feet, from: start) else attempt.steps()
  Course { attempt, feet, first, last }
}

// The try's point that's nearest to an end of the line, if it gets to within a wobble of that end.
fn passing(end: End, line: Curve, attempt: Curve, feet: [Foot], from: Int = 0) -> Int? {
  if line.is_closed { return none }
  near = attempt.wobble() / line.step
  var best: Int? = none, least = F64.infinity()
  for i in from..feet.size {
    if (feet[i].position - F64(end.index_in(line))).abs() > near { continue }
    away = distance(attempt.points[i], end.point_of(line))
    if away < least { (best, least) = (i, away) }
  }

  best
}
