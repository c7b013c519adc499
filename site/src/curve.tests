import ./geometry { point }
import ./helpers/shapes { arc, curve, eight, line, path }

test "points are evenly spaced, however unevenly the pointer reported them" {
  even = curve(path([(0.0, 0.0), (1.0, 0.0), (1.0, 0.0), (90.0, 0.0), (100.0, 0.0)]))
  expect even.steps() == 25
  for i, each in even.points { expect each.x.is_near(F64(i) * 4.0, 1e-9) }
}

test "a tap makes a dot that can still be measured from" {
  dot = curve([point(5.0, 5.0)])
  expect dot.is_dot()
  expect dot.foot(point(8.0, 9.0)).distance == 5.0
}

test "a foot says how much of the curve is left" {
  level = curve(line(0.0, 0.0, 100.0, 0.0))
  beside = level.foot(point(70.0, 9.0))
  expect beside.distance.is_near(9.0, 1e-9) and beside.room.is_near(30.0, 1e-9)
  expect level.foot(point(120.0, 9.0)).room == 0.0
}

test "a closed curve has no ends" {
  ring = Curve.through(arc(100.0, 0.0, 350.0), 1.0, is_closed: true)
  expect ring.points.first() == ring.points.last()
  expect ring.foot(point(500.0, 300.0)).room > 600.0
}

test "a heading picks the right branch where a curve crosses itself" {
  figure = curve(eight(200.0))
  for heading in [point(0.7, 0.7), point(0.7, -0.7)] {
    expect figure.foot(point(403.0, 303.0), heading: heading).heading.dot(heading).abs() > 0.95
  }
}

test "skipping ahead finds the same point as trying them all" (
  corners: List<(u8, u8)>,
  x: u8,
  y: u8,
) {
  scribble = curve([point(0.0, 0.0)] + corners.map(((a, b)) => point(F64(a), F64(b))))
  target = point(F64(x), F64(y))
  found = distance(scribble.points[scribble.nearest_index(target, none)], target)
  expect scribble.points.all(each => distance(each, target) >= found - 1e-6)
}
