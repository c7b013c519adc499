import ./helpers/shapes { arc, diameter, furthest, line, miss, path }

fn gist(trace: [Point]) -> Curve { Stroke(0, trace, 1.0).gist }

test "scrubbing back and forth is one line" {
  scrub = gist(path([(0.0, 0.0), (300.0, 4.0), (10.0, -4.0), (290.0, 2.0), (5.0, -2.0)]))
  expect scrub.length().is_near(300.0, 6.0)
  expect furthest(scrub, line(0.0, 0.0, 300.0, 0.0)) < 4.0
}

test "a zigzag stays a zigzag" {
  teeth = List.filled_by(9, i => (F64(i) * 14.0, F64(i % 2) * 120.0))
  zigzag = gist(path(teeth))
  for (x, y) in teeth { expect miss(zigzag, x, y) < 6.0 }
}

test "a narrow V stays a V" {
  vee = gist(path([(0.0, 0.0), (25.0, 200.0), (50.0, 0.0)]))
  expect miss(vee, 0.0, 0.0) < 1.0 and miss(vee, 50.0, 0.0) < 1.0
}

test "going round and round is one ring" {
  ring = gist(arc(80.0, 0.0, 1200.0))
  expect ring.is_closed and furthest(ring, arc(80.0, 0.0, 360.0)) < 1.0
}

test "a skid at the end is left out of the gist, and kept in the trace" {
  trace = path([(0.0, 0.0), (200.0, 0.0), (197.0, 8.0)])
  stroke = Stroke(0, trace, 1.0)
  expect furthest(stroke.gist, line(0.0, 0.0, 200.0, 0.0)) < 1.0
  expect stroke.trace == trace
}

test "strokes that cross clash, and tries at one line don't" {
  level = Stroke(0, diameter(200.0, 0.0), 1.0)
  expect clash(level, Stroke(1, diameter(200.0, 60.0), 1.0))
  expect not clash(Stroke(1, diameter(220.0, 3.0), 1.0), level)
}

test "the legs of a scribble aren't joined up across blank paper" {
  trace = path([(70.0, 210.0), (20.0, 30.0), (250.0, 30.0), (70.0, 50.0), (230.0, 180.0)])
  expect furthest(gist(trace), trace) < 1.0
}
