import ./geometry { point }

type Pixels = Int where 100 <= it <= 4000

test "any drawing is brought wholly into any window" (
  corners: [(i32, i32); 2],
  width: Pixels,
  height: Pixels,
) {
  points = corners.map(((x, y)) => point(F64(x), F64(y)))
  shown = framing(Bounds.around(points), width, height)
  expect 0.0 < shown.scale <= max_scale
  for each in points {
    expect 0.0 <= (shown.x + each.x * shown.scale).round() <= F64(width)
    expect 0.0 <= (shown.y + each.y * shown.scale).round() <= F64(height)
  }
}
