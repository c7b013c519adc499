import ./geometry { point }
import ./helpers/shapes { arc, curve, furthest, line, miss, path }

test "a trembling line is straightened, and its ends stay put" {
  trembling =
    List.filled_by(201, i => point(F64(i) * 2.0, 2.5 * (F64(i) * 18.0).to_radians().sin()))
  steady = smooth(curve(trembling))
  expect furthest(steady, line(0.0, 0.0, 400.0, 0.0)) < 0.3
  expect miss(steady, 0.0, 0.0) < 0.01 and miss(steady, 400.0, 0.0) < 0.01
}

test "a circle has no corners, and keeps its size" {
  for radius in [7.0, 15.0, 60.0, 250.0] {
    circle = arc(radius, 0.0, 360.0)
    ring = Curve.through(circle, 1.0, is_closed: true)
    expect corners(ring).is_empty()
    expect furthest(smooth(ring), circle) < max(0.04 * radius, 1.2)
  }
}

test "a box keeps its four corners" {
  box = path([(50.0, 0.0), (203.0, 0.0), (203.0, 101.0), (0.0, 101.0), (0.0, 0.0), (50.0, 0.0)])
  ring = Curve.through(box, 1.0, is_closed: true)
  expect corners(ring).size == 4
  expect furthest(smooth(ring), box) < 1.5
  for corner in box { expect miss(smooth(ring), corner.x, corner.y) < 3.0 }
}

test "a thin oval keeps its round ends" {
  oval = arc(1.0, 0.0, 360.0).map(each => (each - point(400.0, 300.0)).times(point(110.0, 18.0)))
  expect corners(Curve.through(oval, 1.0, is_closed: true)).is_empty()
}
