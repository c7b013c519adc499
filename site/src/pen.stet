// The shape that a pen leaves when it follows a line.
import json { Json }
import ./bezier { coordinates, curves_through, tangent }
import ./corner { Corner, corners, sharpened }
import ./curve { Curve }
import ./geometry { Point, ease, point }

// A brush swells and tapers, so its path is an outline to fill. A liner's is a path to stroke.
pub table Nib | label: Str {
  brush       | "Brush"
  liner       | "Liner"
}

pub type Weight = Int where 1 <= it <= 12

pub data Pen { nib: Nib = :brush, weight: Weight = 5 }

pub Nib is Json
pub Pen is Json

pub fn Pen.width(self) -> F64 {
  F64(@weight * (if @nib == :brush { 10 } else { 7 })) / 10.0
}

pub fn Pen.path(self, line: Curve) -> Text {
  match @nib {
    :brush => outline(line, @width())
    :liner => center_path(line)
  }
}

// A canvas leaves out a path that has no length, round caps and all.
const shortest_mark = 0.1

pub fn center_path(line: Curve) -> Text {
  if line.length() < shortest_mark {
    dash = [line.points[0], line.points[0] + point(shortest_mark, 0.0)]
    return "M{coordinates(dash[0])}{curves_through(dash, leeway(line))}"
  }

  found = corners(line)
  points = sharpened(line, found)
  var path = "M{coordinates(points[0])}"
  for (first, last) in stretches(line, found) {
    path.add(curves_through(points[first..=last], leeway(line)))
  }

  if line.is_closed { path.add("Z") }
  path
}

// Each stretch gets round ends, which overlap to make its corners.
fn outline(line: Curve, width: F64) -> Text {
  if line.is_dot() { return disc(line.points[0], 0.65 * width) }
  found = corners(line)
  points = sharpened(line, found)
  var path = ""
  for (first, last) in stretches(line, found) {
    stretch = points[first..=last]
    radii = List.filled_by(stretch.size, i => width / 2.0 * pressure(line, first + i))
    sideways = List.filled_by(stretch.size, i => tangent(stretch, i).perpendicular() * radii[i])
    there = List.filled_by(stretch.size, i => stretch[i] + sideways[i])
    back = List.filled_by(stretch.size, i => stretch[i] - sideways[i]).reversed()
    path.add("M{coordinates(there[0])}{curves_through(there, leeway(line))}")
    path.add("{half_turn(radii[radii.size - 1], back[0])}{curves_through(back, leeway(line))}")
    path.add("{half_turn(radii[0], there[0])}Z")
  }

  path
}

// A brush lands and lifts lightly, and is broadest when it's pulled across its tip.
fn pressure(line: Curve, i: Int) -> F64 {
  taper = min(line.length() / 2.5, 70.0 * line.grain)
  landed = 0.2 + 0.8 * ease(0.15 + line.room_at(F64(i)) / taper)
  across = line.headings[i].cross(point(0.8, -0.6))
  landed * (0.62 + 0.6 * across * across)
}

// The first and last point of each part of a line between its corners.
fn stretches(line: Curve, found: [Corner]) -> List<(Int, Int)> {
  cuts = [0] + found.map(corner => corner.at).filter(i => i > 0) + [line.steps()]
  List.filled_by(cuts.size - 1, i => (cuts[i], cuts[i + 1]))
}

fn leeway(line: Curve) -> F64 { 0.25 * line.grain }

fn half_turn(radius: F64, to: Point) -> Text {
  "A{coordinates(point(radius, radius))} 0 0 0 {coordinates(to)}"
}

fn disc(center: Point, radius: F64) -> Text {
  (left, right) = (center - point(radius, 0.0), center + point(radius, 0.0))
  "M{coordinates(left)}{half_turn(radius, right)}{half_turn(radius, left)}Z"
}
