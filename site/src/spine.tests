import ./helpers/shapes { arc, curve, eight, furthest, line, miss, path, polar }

test "short strokes in any order and direction make one path from end to end" {
  spine = spine_of([
    curve(line(290.0, 0.0, 200.0, 0.0)),
    curve(line(0.0, 0.0, 90.0, 0.0)),
    curve(line(270.0, 0.0, 350.0, 0.0)),
    curve(line(120.0, 0.0, 220.0, 0.0)),
    curve(line(140.0, 0.0, 60.0, 0.0)),
  ])
  expect spine.length().is_near(350.0, 0.01)
  expect miss(spine, 0.0, 0.0) < 0.01 and miss(spine, 350.0, 0.0) < 0.01
}

test "arcs that go all the way round close into one lap" {
  spine = spine_of([0.0, 180.0, 90.0, 270.0].map(from => curve(arc(100.0, from, from + 120.0))))
  expect spine.is_closed and spine.length().is_near(628.0, 3.0)
}

test "a circle that's drawn three times round is one lap" {
  spine = spine_of([curve(arc(100.0, 0.0, 1080.0))])
  expect spine.is_closed and spine.length().is_near(628.0, 3.0)
}

test "a C, a spiral, a 9 and an unfinished 8 stay open" {
  spiral = List.filled_by(200, i => polar(20.0 + F64(i) * 0.6, F64(i) * 6.0))
  nine = arc(60.0, 0.0, 360.0) + line(460.0, 300.0, 460.0, 500.0)
  for shape in [arc(100.0, 15.0, 345.0), spiral, nine, eight(200.0)] {
    spine = spine_of([curve(shape)])
    expect not spine.is_closed and furthest(curve(shape), spine.points) < 0.5
  }
}

test "a gap is bridged between the nearest ends" {
  spine = spine_of([curve(line(0.0, 0.0, 200.0, 0.0)), curve(line(-120.0, 0.0, -20.0, 0.0))])
  expect spine.length().is_near(320.0, 0.01)
}

test "a try from the far side of a hairpin doesn't carry on the near side" {
  hairpin = path([(0.0, 0.0), (200.0, 0.0), (200.0, 30.0), (0.0, 30.0)])
  spine = spine_of([curve(hairpin), curve(line(80.0, 30.0, -150.0, 30.0))])
  expect spine.length().is_near(580.0, 5.0)
  expect miss(spine, -150.0, 30.0) < 0.01 and miss(spine, -75.0, 30.0) < 0.01
}

test "a side waits until the spine has come round to it" {
  spine = spine_of([
    curve(line(0.0, 0.0, 400.0, 0.0)),
    curve(line(380.0, 30.0, -10.0, 30.0)),
    curve(path([(350.0, 0.0), (420.0, 0.0), (420.0, 30.0), (350.0, 30.0)])),
  ])
  expect spine.length().is_near(880.0, 5.0)
}

test "a try that turns a corner just short of the spine's end carries it on" {
  turning = path([(120.0, 4.0), (194.0, 4.0), (194.0, 100.0)])
  spine = spine_of([curve(line(0.0, 0.0, 200.0, 0.0)), curve(turning)])
  expect spine.length().is_near(296.0, 5.0) and miss(spine, 194.0, 100.0) < 0.01
}

test "a fine spiral that's made of short strokes doesn't close into a ring" {
  turns = List.filled_by(217, i => polar(100.0 + F64(i) * 0.1, F64(i) * 2.0))
  spine = spine_of(List.filled_by(13, i => curve(turns[i * 16..=i * 16 + 24])))
  expect not spine.is_closed and furthest(curve(turns), spine.points) < 0.5
}
