// Exact shapes for tests to draw.
import ../curve { Curve }
import ../geometry { Point, point }

pub fn line(x1: F64, y1: F64, x2: F64, y2: F64) -> List<Point> { [point(x1, y1), point(x2, y2)] }

pub fn level(y: F64) -> List<Point> { line(0.0, y, 400.0, y) }

pub fn path(corners: [(F64, F64)]) -> List<Point> { corners.map(((x, y)) => point(x, y)) }

// Part of a circle about (400, 300), between two angles in degrees.
pub fn arc(radius: F64, from: F64, to: F64) -> List<Point> {
  List.filled_by(241, i => polar(radius, from + (to - from) * F64(i) / 240.0))
}

pub fn unit(radians: F64) -> Point { point(radians.cos(), radians.sin()) }

pub fn toward(degrees: F64) -> Point { unit(degrees.to_radians()) }

pub fn polar(radius: F64, degrees: F64) -> Point { point(400.0, 300.0) + toward(degrees) * radius }

pub fn eight(size: F64) -> List<Point> {
  List.filled_by(101, i => {
    angle = (40.0 + F64(i) * 3.3).to_radians()
    point(400.0 + size * angle.sin(), 300.0 + size * 0.5 * (2.0 * angle).sin())
  })
}

pub fn curve(points: [Point]) -> Curve { Curve.through(points, 1.0) }

// A line with its middle at (400, 300).
pub fn diameter(length: F64, degrees: F64) -> List<Point> {
  [polar(length / 2.0, degrees + 180.0), polar(length / 2.0, degrees)]
}

// A stem that ends at (400, 300), and a branch that turns off from there.
pub fn branch(length: F64, stem_degrees: F64, turn: F64) -> List<Point> {
  [polar(length, stem_degrees + 180.0), point(400.0, 300.0), polar(length, stem_degrees + turn)]
}

// How far the furthest point of a curve is from a shape.
pub fn furthest(from: Curve, shape: [Point]) -> F64 {
  exact = Curve.through(shape, 0.1)
  from.points.map(each => exact.foot(each).distance).max() else 0.0
}

// How close a curve comes to a point.
pub fn miss(line: Curve, x: F64, y: F64) -> F64 { line.foot(point(x, y)).distance }

pub fn sweep(from: Int, to: Int, at: fn(F64) -> Point) -> List<Point> {
  List.filled_by((to - from) / 5 + 1, i => at(F64(from + 5 * i)))
}

// Up from (300, base), over a half circle, and down again.
pub fn fingertip(width: F64, base: F64) -> List<Point> {
  over = sweep(180, 360, t => polar(width / 2.0, t) + point(width / 2.0 - 100.0, -100.0))
  [point(300.0, base)] + over + [point(300.0 + width, base)]
}
