// Shapes that come back near themselves. The ink has to follow the strokes round them.
import ./curve { Curve }
import ./geometry { Point, distance, point }
import ./shapes { line, miss, path, polar }
import ./sketch { Sketch, sketch_of }

fn sweep(from: Int, to: Int, at: fn(F64) -> Point) -> List<Point> {
  List.filled_by((to - from) / 5 + 1, i => at(F64(from + 5 * i)))
}

fn oval(length: F64, width: F64, from: Int, to: Int) -> List<Point> {
  sweep(
    from,
    to,
    t => point(
      400.0 + length / 2.0 * t.to_radians().cos(),
      300.0 + width / 2.0 * t.to_radians().sin(),
    ),
  )
}

// Up from (300, base), over a half circle, and down again.
fn fingertip(width: F64, base: F64) -> List<Point> {
  over = sweep(180, 360, t => polar(width / 2.0, t) + point(width / 2.0 - 100.0, -100.0))
  [point(300.0, base)] + over + [point(300.0 + width, base)]
}

fn coil(pitch: F64, to: Int) -> List<Point> {
  sweep(0, to, t => polar(20.0 + pitch * t / 360.0, t))
}

pub fn rim() -> List<List<Point>> {
  [45, 135, 225, 315].map(from => oval(300.0, 50.0, from, from + 150))
}

pub fn finger() -> List<List<Point>> {
  [line(300.0, 400.0, 300.0, 220.0), line(330.0, 400.0, 330.0, 220.0), fingertip(30.0, 300.0)]
}

pub fn spiral() -> List<List<Point>> { [coil(60.0, 900), coil(60.0, 720)] }

// How far the furthest point of some curves is from all of the others.
fn furthest_from(these: [Curve], others: [Curve]) -> F64 {
  gaps = these
    .flat_map(each => each.points)
    .map(at => others.map(other => other.foot(at).distance).min() else F64.infinity())
  gaps.max() else 0.0
}

fn inks(sketch: Sketch) -> List<Curve> {
  sketch.inked().map(bundle => Curve.through(bundle.line.points, 1.0))
}

// How far the ink gets from every stroke, or a stroke from all the ink.
fn error(sketch: Sketch) -> F64 {
  strokes = sketch.strokes.map(stroke => Curve.through(stroke.trace, 1.0))
  max(furthest_from(inks(sketch), strokes), furthest_from(strokes, inks(sketch)))
}

fn only_line(sketch: Sketch) -> Frozen<Curve> {
  [bundle] = sketch.bundles else panic("There are {sketch.bundles.size} lines.")
  bundle.line
}

fn runs_between(inked: Curve, from: Point, to: Point) -> Bool {
  [from, to].all(end => inked.ends().any(other => distance(end, other) < 2.0))
}

test "a cup's rim is one closed line" {
  sketch = sketch_of(rim())
  expect error(sketch) <= 8.0
  expect only_line(sketch).is_closed
}

test "a finger is one line, up one side and down the other" {
  sketch = sketch_of(finger())
  expect error(sketch) <= 8.0
  expect runs_between(only_line(sketch), point(300.0, 400.0), point(330.0, 400.0))
  expect only_line(sketch).length().is_near(447.0, 5.0)
}

test "a spiral is one line of two and a half turns, which never touches itself" {
  sketch = sketch_of(spiral())
  inked = only_line(sketch)
  expect error(sketch) <= 8.0
  expect runs_between(inked, point(420.0, 300.0), point(230.0, 300.0))
  expect inked.length().is_near(Curve.through(coil(60.0, 900), 1.0).length(), 15.0)
  for i, at in inked.points {
    expect inked.points[..max(i - 20, 0)].all(earlier => distance(at, earlier) > 30.0)
  }
}

type Nudge = Int where -2 <= it <= 2
data Manner { turn: u8, is_backward: Bool, x: Nudge, y: Nudge }

test "the order and direction of the strokes don't matter" (manners: [Manner; 4]) {
  for traces in [rim(), finger(), spiral()] {
    order = List.filled_by(traces.size, i => i).sorted_by(i => manners[i].turn)
    sketch = sketch_of(order.map(i => {
      moved = traces[i].map(at => at + point(F64(manners[i].x), F64(manners[i].y)))
      if manners[i].is_backward { moved.reversed() } else { moved }
    }))

    expect error(sketch) <= 10.0
  }
}

test "the slider doesn't make the ink jump" {
  var sketch = sketch_of(each(rim(), finger(), spiral()))
  sketch.regather(0)
  expect error(sketch) <= 10.0
  sketch.regather(10)
  expect error(sketch) <= 10.0
}

test "two tries that are 14 apart still combine" {
  inked = only_line(sketch_of([line(300.0, 300.0, 700.0, 300.0), line(300.0, 314.0, 700.0, 314.0)]))
  expect miss(inked, 300.0, 309.0) < 0.1 and miss(inked, 700.0, 309.0) < 0.1
}

test "so do tries in one stroke" {
  scrub = sketch_of([path([(300.0, 300.0), (500.0, 302.0), (300.0, 304.0), (500.0, 306.0)])])
  expect only_line(scrub).length().is_near(200.0, 6.0)
  ring = only_line(sketch_of([sweep(0, 1080, t => polar(100.0 + t / 120.0, t))]))
  expect ring.is_closed and 628.0 < ring.length() < 685.0
}
