import ./geometry { Point }
import ./helpers/shapes { arc, curve, line, path }

// Out along a height of 0, and back along 20.
fn hairpin() -> List<Point> { path([(0.0, 0.0), (200.0, 0.0), (200.0, 20.0), (0.0, 20.0)]) }

test "a try keeps to its own side, even where it drifts nearer to the other" {
  drifting = path([(20.0, 1.0), (120.0, 1.0), (150.0, 13.0), (180.0, 1.0)])
  for attempt in [drifting, drifting.reversed()] {
    course = course_along(curve(hairpin()), curve(attempt))
    expect course.feet.all(foot => foot.point.y == 0.0)
    expect course.attempt.points[0].x == 20.0
  }
}

test "a try that turns short of a tip comes back along the other side" {
  short = path([(100.0, 2.0), (180.0, 2.0), (180.0, 18.0), (100.0, 18.0)])
  feet = course_along(curve(hairpin()), curve(short)).feet
  expect feet[0].position.is_near(25.0, 0.01) and feet[feet.size - 1].position.is_near(80.0, 0.01)
}

test "a try that goes past an end isn't taken for the side that's next to it" {
  uneven = curve(path([(0.0, 0.0), (200.0, 0.0), (200.0, 20.0), (140.0, 20.0)]))
  course = course_along(uneven, curve(line(180.0, 20.0, 20.0, 20.0)))
  expect course.first == 0 and course.attempt.points[course.last].x.is_near(140.0, 0.01)
}

test "a try goes on across the place where a ring starts" {
  ring = Curve.through(arc(100.0, 0.0, 360.0), 1.0, is_closed: true)
  course = course_along(ring, curve(arc(105.0, 90.0, -450.0)))
  expect course.overlap().size == course.feet.size
  expect course.feet.all(foot => foot.distance.is_near(5.0, 0.2))
}

test "a try that turns back where the line doesn't has left it" {
  feet = course_along(curve(line(0.0, 10.0, 200.0, 10.0)), curve(hairpin())).feet
  for i in 1..feet.size { expect feet[i].position >= feet[i - 1].position }
}
