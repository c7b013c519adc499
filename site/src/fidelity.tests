import ./geometry { Point, point }
import ./helpers/ruler { widest_gap }
import ./helpers/shapes { arc, curve, level, line, path }

// With a wobble of 20, tries can be 32 apart.
fn fit(inked: [Point], tries: [List<Point>]) -> Fit {
  fit_of(curve(inked), tries.map(each => curve(each)), 20.0)
}

test "a line can run between tries, unless they're too far apart" {
  expect fit(level(20.0), [level(0.0), level(31.0)]) == :faithful
  expect fit(level(20.0), [level(0.0), level(33.0)]) == :astray
  expect fit(level(20.0), [level(0.0), level(15.0), level(33.0)]) == :faithful
}

test "the outermost tries can be 2 wobbles apart, if others lie between them" {
  expect fit(level(20.0), [level(0.0), level(20.0), level(39.0)]) == :faithful
  expect fit(level(20.0), [level(0.0), level(20.0), level(41.0)]) == :astray
}

test "a line can't run outside all its tries" {
  expect fit(level(4.0), [level(0.0), level(-9.0)]) == :faithful
  expect fit(level(12.0), [level(0.0), level(-9.0)]) == :astray
}

test "a line can't leave a try behind, or any part of one" {
  expect fit(level(0.0), [level(0.0), level(16.0), level(33.0)]) == :astray
  expect fit(level(0.0), [line(0.0, 0.0, 415.0, 0.0)]) == :astray
  expect fit(level(0.0), [line(0.0, 0.0, 405.0, 0.0)]) == :faithful
}

test "one stretch of a line can't stand for both sides of a hairpin" {
  hairpin = path([(0.0, 0.0), (400.0, 0.0), (400.0, 20.0), (0.0, 20.0)])
  expect fit(hairpin, [hairpin]) == :faithful
  expect fit(level(10.0), [hairpin]) == :astray
}

test "a line that goes where no try does is bridged, even beside another stretch" {
  hairpin = path([(0.0, 0.0), (400.0, 0.0), (400.0, 20.0), (0.0, 20.0)])
  expect fit(hairpin, [path([(0.0, 0.0), (400.0, 0.0), (400.0, 20.0), (200.0, 20.0)])]) == :bridged
  expect fit(level(0.0), [line(0.0, 0.0, 180.0, 0.0), line(220.0, 0.0, 400.0, 0.0)]) == :bridged
}

test "a ring has to be drawn all the way round" {
  ring = Curve.through(arc(100.0, 0.0, 360.0), 1.0, is_closed: true)
  expect fit_of(ring, [curve(arc(100.0, 90.0, 450.0))], 20.0) == :faithful
  expect fit_of(ring, [curve(arc(100.0, 90.0, 430.0))], 20.0) == :bridged
}

type Spots = List<(u8, u8)> where 1 <= it.size <= 6

fn spotted(spots: Spots) -> List<Point> { spots.map(((x, y)) => point(F64(x), F64(y))) }

// The ruler's spots, and the search for the nearest place, can each be out by 2 pixels.
test "passing near agrees with a plain measurement" (inked: Spots, drawn: Spots, reach: u8) {
  line_inked = curve(spotted(inked))
  gap = widest_gap(spotted(drawn), [line_inked.points])
  if passes_near(line_inked, spotted(drawn), F64(reach)) {
    expect gap <= F64(reach) + 1.0
  } else {
    expect gap > F64(reach) - 4.0
  }
}

test "a line doesn't pass near a path that only leaves it between two points" {
  arch = curve(arc(100.0, 180.0, 360.0))
  expect not passes_near(arch, line(300.0, 300.0, 500.0, 300.0), 98.0)
  expect passes_near(arch, line(300.0, 300.0, 500.0, 300.0), 101.0)
}
