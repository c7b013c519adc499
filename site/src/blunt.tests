// A corner that was plainly drawn has to be a corner in the ink, and a curve mustn't gain one.
import ./curve { Curve }
import ./flick { merge_along }
import ./geometry { Point, direction, point }
import ./pen { Pen }
import ./readback { covers, parts_of }
import ./shapes { furthest, line, path, polar }
import ./sketch { Sketch, sketch_of }

pub fn roof() -> List<Point> { path([(250.0, 400.0), (400.0, 320.0), (550.0, 400.0)]) }

fn house() -> List<Point> {
  path([
    (300.0, 450.0), (300.0, 300.0), (400.0, 220.0), (500.0, 300.0), (500.0, 450.0), (300.0, 450.0),
  ])
}

fn lid() -> List<Point> {
  path([(250.0, 300.0), (400.0, 240.0), (550.0, 300.0), (400.0, 360.0), (250.0, 300.0)])
}

fn sign() -> List<Point> {
  path([
    (350.0, 180.0), (450.0, 180.0), (520.0, 250.0), (520.0, 350.0), (450.0, 420.0), (350.0, 420.0),
    (280.0, 350.0), (280.0, 250.0), (350.0, 180.0),
  ])
}

fn only_line(sketch: Sketch) -> Frozen<Curve> {
  [bundle] = sketch.bundles else panic("There are {sketch.bundles.size} lines.")
  bundle.line
}

// What the liner draws for a sketch's one line, with a point at every pixel.
fn liner_ink(sketch: Sketch) -> Curve {
  Curve.through(parts_of(Pen { nib: :liner }.path(only_line(sketch)))[0], 0.25)
}

// How far some ink misses a corner of a shape by, or strays from the shape.
pub fn bluntness_of(ink: Curve, shape: [Point]) -> F64 {
  max(shape.map(corner => ink.foot(corner).distance).max() else 0.0, furthest(ink, shape))
}

// It's the worse of the line itself and what the liner makes of it.
fn bluntness(sketch: Sketch, shape: [Point]) -> F64 {
  max(bluntness_of(only_line(sketch), shape), bluntness_of(liner_ink(sketch), shape))
}

// In degrees, the most that the ink's direction changes in 10 pixels.
fn sharpest_turn(sketch: Sketch) -> F64 {
  ink = liner_ink(sketch).points
  points = if only_line(sketch).is_closed { ink + ink[1..=10] } else { ink }
  turns = List.filled_by(points.size - 11, i => {
    cosine = direction(points[i], points[i + 1]).dot(direction(points[i + 10], points[i + 11]))
    cosine.clamp(-1.0, 1.0).acos().to_degrees()
  })

  turns.max() else 0.0
}

fn unit(degrees: F64) -> Point { polar(1.0, degrees) - polar(0.0, 0.0) }

test "a roof, a house, a lid and a sign are sharp" {
  shape = each(roof(), house(), lid(), sign())
  expect bluntness(sketch_of([shape]), shape) <= 2.5
}

test "the brush covers the roof's peak, and not the place where a hill would pass" {
  inked = Pen { nib: :brush }.path(only_line(sketch_of([roof()])))
  expect covers(inked, point(400.0, 320.0)) and not covers(inked, point(400.0, 328.0))
}

test "a roof that's drawn in two overlapping pieces is sharp" {
  sketch = sketch_of([
    path([(250.0, 400.0), (400.0, 320.0), (445.0, 344.0)]),
    path([(355.0, 344.0), (400.0, 320.0), (550.0, 400.0)]),
  ])
  expect bluntness(sketch, roof()) <= 2.5
}

test "a roof whose sides are merged with a flick is sharp" {
  var sketch = sketch_of([roof()[..2].list(), roof()[1..].list()])
  expect merge_along(edit sketch, Curve.through(line(340.0, 335.0, 460.0, 335.0), 1.0)) == :done
  expect bluntness(sketch, roof()) <= 2.5
}

test "a quick circle is still one smooth ring" {
  sketch = sketch_of([List.filled_by(20, i => polar(80.0, F64(i) * 20.0))])
  expect only_line(sketch).is_closed and sharpest_turn(sketch) <= 15.0
}

test "a bend between two straight sides is still smooth" {
  bend = List.filled_by(13, i => point(400.0, 360.0) + unit(F64(i) * 5.0 - 90.0) * 60.0)
  trace = [point(250.0, 300.0)] + bend + [bend[12] + unit(60.0) * 150.0]
  expect sharpest_turn(sketch_of([trace])) <= 15.0
}

test "a tremble is still taken out" {
  xs = List.filled_by(201, i => 200.0 + 2.0 * F64(i))
  sketch = sketch_of([xs.map(x => point(x, 300.0 + 2.0 * (x / 5.0).sin()))])
  expect sharpest_turn(sketch) <= 15.0
  expect furthest(liner_ink(sketch), line(200.0, 300.0, 600.0, 300.0)) <= 2.0
}
