import ./geometry { point }
import ./helpers/shapes { arc, curve, eight, furthest, level, line, miss, path }

type Height = Int where -12 <= it <= 12
data Try { height: Height, is_backward: Bool }

test "the later of two tries gets 1 part in 1.55" {
  expect furthest(
    ink_through([curve(level(0.0)), curve(level(15.5))]),
    line(0.0, 10.0, 400.0, 10.0),
  ) < 0.1
  expect furthest(ink_through([curve(level(15.5)), curve(level(0.0))]), line(0.0, 5.5, 400.0, 5.5))
    < 0.1
}

test "level tries are inked at their mean, each counting 0.55 of the next" (
  first: Try,
  rest: List<Try>,
) {
  tries = [first] + rest
  var sum = 0.0, weights = 0.0
  for i, each in tries {
    weight = 0.55.powi(tries.size - 1 - i)
    sum += weight * F64(each.height)
    weights += weight
  }

  inked = ink_through(tries.map(each => if each.is_backward {
    curve(level(F64(each.height))).reversed()
  } else {
    curve(level(F64(each.height)))
  }))

  expect furthest(inked, line(0.0, sum / weights, 400.0, sum / weights)) < 0.1
  expect inked.length().is_near(400.0, 0.5)
}

test "going over one part of a line moves that part alone" {
  inked = ink_through([curve(line(0.0, 0.0, 900.0, 0.0)), curve(line(350.0, 9.3, 550.0, 9.3))])
  expect miss(inked, 450.0, 6.0) < 1.0
  expect miss(inked, 100.0, 0.0) < 0.2 and miss(inked, 800.0, 0.0) < 0.2
}

test "the tip doesn't flick toward the longest try" {
  inked = ink_through([curve(line(-20.0, 0.0, 420.0, 0.0)), curve(level(15.5))])
  expect furthest(inked, line(-20.0, 10.0, 420.0, 10.0)) < 0.1
}

test "two circles give one closed circle, nearer the later" {
  inked = ink_through([curve(arc(100.0, 0.0, 380.0)), curve(arc(115.5, 490.0, 100.0))])
  expect inked.is_closed and furthest(inked, arc(110.0, 0.0, 360.0)) < 1.0
}

test "two tries at a corner give a corner" {
  inked = ink_through([
    curve(path([(0.0, 0.0), (200.0, 0.0), (200.0, 200.0)])),
    curve(path([(0.0, 6.2), (193.8, 6.2), (193.8, 200.0)])),
  ])
  expect furthest(inked, path([(0.0, 4.0), (196.0, 4.0), (196.0, 200.0)])) < 2.0
  expect miss(inked, 196.0, 4.0) < 4.0
}

test "a figure of eight keeps its crossing" {
  inked = ink_through([curve(eight(196.0)), curve(eight(202.0))])
  expect furthest(inked, eight(200.0)) < 3.0 and furthest(curve(eight(200.0)), inked.points) < 3.0
}

test "any scribbles give a line of real numbers" (scribbles: List<List<(u8, u8)>>) {
  tries = scribbles.map(
    corners => curve([point(9.0, 9.0)] + corners.map(((x, y)) => point(F64(x), F64(y))))
  )
  inked = ink_through([curve(level(0.0))] + tries)
  expect inked.points.all(each => each.is_finite())
}

test "a dot beside a line has no say in it, and one further off is joined to it" {
  expect ink_through([curve(level(0.0)), curve([point(9.0, 1.0)])]).points
    .all(each => each.y == 0.0)
  expect miss(ink_through([curve(level(0.0)), curve([point(-9.0, 9.0)])]), -9.0, 9.0) < 1.0
}
