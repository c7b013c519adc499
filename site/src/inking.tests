import ./artwork { Artwork }
import ./finish { Bare }
import ./geometry { Point, point }
import ./helpers/readback { covers, parts_of }
import ./helpers/ruler { widest_gap }
import ./helpers/shapes { arc, line, path }
import ./helpers/sketches { sketch_of }
import ./pen { Nib, Pen }
import ./sketch { Sketch }

// One stroke, which is bare between each pair of places.
fn bared(trace: [Point], spans: [(F64, F64)]) -> Sketch {
  var sketch = sketch_of([trace.list()])
  sketch.refinish([Finish { bare: spans.map(((from, to)) => Bare { from, to }) }])
  sketch
}

fn drawn(sketch: Sketch, nib: Nib) -> Text {
  Pen { nib }.finished_path(sketch.bundles[0].line, sketch.bundles[0].finish)
}

test "a liner leaves out a bare stretch, and draws each straight piece as one curve" {
  expect drawn(bared(line(0.0, 10.0, 300.0, 10.0), [(90.0, 210.0)]), :liner)
    == "M0 10C30 10 60 10 90 10M210 10C240 10 270 10 300 10"
}

test "a brush has its whole body where it's cut, and still tapers at the line's own end" {
  brushed = drawn(bared(line(0.0, 0.0, 300.0, 0.0), [(30.0, 290.0)]), :brush)
  for x in [29.0, 290.5] { expect covers(brushed, point(x, 1.9)) }
  for x in [1.0, 150.0, 299.0] { expect not covers(brushed, point(x, 1.0)) }
}

test "a piece keeps its corners, however near to one it's cut" {
  elbow = path([(0.0, 0.0), (102.0, 0.0), (102.0, 98.0)])
  expect drawn(bared(elbow, [(106.0, 200.0)]), :liner).contains(" 102 0C102 ")
}

test "a loop that's bare in one place is one piece, whether or not its start is in it" {
  whole = sketch_of([arc(100.0, 0.0, 360.0)]).bundles[0].line
  from = each(20, whole.steps() - 20)
  ring = bared(arc(100.0, 0.0, 360.0), [(F64(from) * whole.step, F64(from + 40) * whole.step)])
  [piece] = parts_of(drawn(ring, :liner)) else panic("There's one piece.")
  rest = List.filled_by(whole.steps() - 39, i => whole.point_at(from + 40 + i))
  expect widest_gap(piece, [rest]) < 0.3 and widest_gap(rest, [piece]) < 0.3
}

test "the saved art is cropped to the ink that's left, and there's none if it's all bare" {
  level = line(0.0, 0.0, 300.0, 0.0)
  expect Artwork.of(bared(level, [(0.0, 200.0)]), Pen {})?.view_box() == "168 -32 164 64"
  expect Artwork.of(bared(level, [(100.0, 300.0), (0.0, 100.0)]), Pen {}) is none
}
