import ./geometry { point }
import ./helpers/shapes { arc, curve, furthest }

test "a few curves follow an arc closely" {
  shape = arc(200.0, 0.0, 180.0)
  beziers = fit(curve(shape).points, 0.25)
  expect beziers.size <= 8
  expect furthest(
    curve(beziers.flat_map(each => List.filled_by(41, i => each.at(F64(i) / 40.0)))),
    shape,
  ) < 0.3
}

expect polyline([point(1.0, 2.5), point(-3.126, 4.0)]) == "M1 2.5L-3.13 4"
expect polyline([point(1.0, 2.0)]) == "M1 2h0"
