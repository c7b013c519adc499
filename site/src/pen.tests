import ./geometry { path_length }
import ./helpers/readback { parts_of }
import ./helpers/shapes { curve, line, path }
import ./helpers/sketches { sketch_of }

test "a liner draws a straight line as one curve" {
  expect Pen { nib: :liner }.path(curve(line(0.0, 10.0, 300.0, 10.0)))
    == "M0 10C100 10 200 10 300 10"
}

test "a liner turns a corner at one node, exactly on it" {
  drawn = Pen { nib: :liner }.path(curve(path([(0.0, 0.0), (102.0, 0.0), (102.0, 98.0)])))
  expect drawn.contains(" 102 0C102 ")
}

test "a brush is lighter at the ends than in the middle" {
  level = curve(line(0.0, 0.0, 400.0, 0.0))
  expect pressure(level, 0) < pressure(level, 50) / 3.0
  expect pressure(level, 100) == pressure(level, 0)
}

test "a brush leaves a round dot where it's tapped" {
  dot = curve(path([(10.0, 10.0)]))
  expect Pen { weight: 4 }.path(dot) == "M7.4 10A2.6 2.6 0 0 0 12.6 10A2.6 2.6 0 0 0 7.4 10Z"
}

type Tenth = Int where 0 <= it <= 40
type Tiny = List<(Tenth, Tenth)> where 1 <= it.size <= 4

// A canvas leaves out a path that has no length, and so do some programs that open an SVG.
test "however little the pointer moves, either nib's path goes somewhere" (nib: Nib, spots: Tiny) {
  sketch = sketch_of([path(spots.map(((x, y)) => (F64(x) / 10.0, F64(y) / 10.0)))])
  expect parts_of(Pen { nib }.path(sketch.bundles[0].line)).any(part => path_length(part) > 0.05)
}
