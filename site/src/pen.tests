import ./shapes { curve, line, path }

test "a liner draws a straight line as one curve" {
  expect Pen { nib: :liner }.path(curve(line(0.0, 10.0, 300.0, 10.0)))
    == "M0 10C100 10 200 10 300 10"
}

test "a liner turns a corner at one node, exactly on it" {
  drawn = Pen { nib: :liner }.path(curve(path([(0.0, 0.0), (102.0, 0.0), (102.0, 98.0)])))
  expect drawn.contains(" 102 0C102 ")
}

test "a brush is lighter at the ends than in the middle" {
  level = curve(line(0.0, 0.0, 400.0, 0.0))
  expect pressure(level, 0) < pressure(level, 50) / 3.0
  expect pressure(level, 100) == pressure(level, 0)
}

test "a brush leaves a round dot where it's tapped" {
  dot = curve(path([(10.0, 10.0)]))
  expect Pen { weight: 4 }.path(dot) == "M7.4 10A2.6 2.6 0 0 0 12.6 10A2.6 2.6 0 0 0 7.4 10Z"
}
