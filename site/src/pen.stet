// The shape that a pen leaves when it follows a line.
import json { Json }
import ./bezier { coordinates, curves_through, tangent }
import ./corner { Corner, corners, sharpened }
import ./curve { Curve }
import ./end { End }
import ./finish { Finish }
import ./geometry { Point, ease, point }
import ./inking { Inking }
import ./track { Span, Track }

// A brush swells and tapers, so its path is an outline to fill. A liner's is a path to stroke.
pub table Nib | label: Str {
  brush       | "Brush"
  liner       | "Liner"
}

pub type Weight = Int where 1 <= it <= 12

pub data Pen { nib: Nib = :brush, weight: Weight = 5 }

pub Nib is Json
pub Pen is Json

pub fn Pen.width(self) -> F64 {
  F64(@weight * (if @nib == :brush { 10 } else { 7 })) / 10.0
}

pub fn Pen.path(self, line: Curve) -> Text {
  match @nib {
    :brush => outline(line, @width())
    :liner => center_path(line)
  }
}

// It's empty if the whole line is bare.
pub fn Pen.finished_path(self, line: Frozen<Curve>, finish: Finish) -> Text {
  if finish.is_whole() { return @path(line) }
  inking = Inking(line, finish)
  inking.pieces
    .map(piece => match @nib {
      :brush => outline_of_piece(piece, inking, @width())
      :liner => center_of_piece(piece, line)
    })
    .join("")
}

// A canvas leaves out a path that has no length, round caps and all.
const shortest_mark = 0.1

fn center_path(line: Curve) -> Text {
  if line.length() < shortest_mark {
    spot = End.first.point_of(line)
    dash = [spot, spot + point(shortest_mark, 0.0)]
    return "M{coordinates(spot)}{curves_through(dash, leeway(line))}"
  }

  found = corners(line)
  points = sharpened(line, found)
  var path = "M{coordinates(points[0])}"
  for (first, last) in stretches(line, found) {
    path.add(curves_through(points[first..=last], leeway(line)))
  }

  if line.is_closed { path.add("Z") }
  path
}

// Each stretch gets round ends, which overlap to make its corners.
fn outline(line: Curve, width: F64) -> Text {
  if line.is_dot() { return disc(End.first.point_of(line), 0.65 * width) }
  found = corners(line)
  points = sharpened(line, found)
  var path = ""
  for (first, last) in stretches(line, found) {
    stretch = points[first..=last]
    radii = List.filled_by(stretch.size, i => width / 2.0 * pressure(line, first + i))
    path.add(swath(stretch, radii, leeway(line)))
  }

  path
}

pub fn center_of_piece(piece: Track, line: Curve) -> Text {
  curves = stretches_of_piece(piece, line)
    .map(places => curves_through(places.map(place => piece.point_at(place)), leeway(line)))
  "M{coordinates(piece.points[0])}{curves.join("")}"
}

// A squared end still bulges by a quarter of the brush's radius, so that it can't leave a hairline.
const square_cap = 2.125

// The brush only tapers toward an end that's untouched. It has its whole body at any other.
fn outline_of_piece(piece: Track, inking: Inking, width: F64) -> Text {
  (line, span) = (inking.line, piece.span())
  untouched = End.all.filter(end => inking.is_untouched(span, end)).map(end => end.of(span))
  taper = min(taper_of(line), span.length())
  var path = ""
  for places in stretches_of_piece(piece, line) {
    radii = places.map(place => {
      room = untouched.map(end => (place - end).abs()).min() else taper
      width / 2.0 * pressure_at(room / taper, piece.heading_at(place, 2.0 * line.step))
    })

    caps = [places[0], places[places.size - 1]].map(place => if inking.is_squared_at(place) {
      square_cap
    } else {
      1.0
    })

    path.add(
      swath(
        places.map(place => piece.point_at(place)),
        radii,
        leeway(line),
        caps: (caps[0], caps[1]),
      )
    )
  }

  path
}

// Each end is an arc, whose radius is the brush's there times its number in `caps`.
fn swath(stretch: [Point], radii: [F64], leeway: F64, caps: (F64, F64) = (1.0, 1.0)) -> Text {
  sideways = List.filled_by(stretch.size, i => tangent(stretch, i).perpendicular() * radii[i])
  there = List.filled_by(stretch.size, i => stretch[i] + sideways[i])
  back = List.filled_by(stretch.size, i => stretch[i] - sideways[i]).reversed()
  "M{coordinates(there[0])}{curves_through(there, leeway)}"
    + "{arc(caps.1 * radii[radii.size - 1], back[0])}{curves_through(back, leeway)}"
    + "{arc(caps.0 * radii[0], there[0])}Z"
}

fn pressure(line: Curve, i: Int) -> F64 {
  pressure_at(line.room_at(F64(i)) / taper_of(line), line.headings[i])
}

// A brush lands and lifts lightly, and is broadest when it's pulled across its tip.
fn pressure_at(share_of_taper: F64, heading: Point) -> F64 {
  landed = 0.2 + 0.8 * ease(0.15 + share_of_taper)
  across = heading.cross(point(0.8, -0.6))
  landed * (0.62 + 0.6 * across * across)
}

fn taper_of(line: Curve) -> F64 { min(line.length() / 2.5, 70.0 * line.grain) }

// The first and last point of each part of a line between its corners.
fn stretches(line: Curve, found: [Corner]) -> List<(Int, Int)> {
  cuts = [0] + found.map(corner => corner.at).filter(i => i > 0) + [line.steps()]
  List.filled_by(cuts.size - 1, i => (cuts[i], cuts[i + 1]))
}

// Evenly spaced places along each part of a piece between its corners.
fn stretches_of_piece(piece: Track, line: Curve) -> List<List<F64>> {
  cuts = [piece.span().from] + piece.corners + [piece.span().to]
  List.filled_by(cuts.size - 1, i => Span { from: cuts[i], to: cuts[i + 1] }.places(line.step))
}

fn leeway(line: Curve) -> F64 { 0.25 * line.grain }

fn arc(radius: F64, to: Point) -> Text {
  "A{coordinates(point(radius, radius))} 0 0 0 {coordinates(to)}"
}

fn disc(center: Point, radius: F64) -> Text {
  (left, right) = (center - point(radius, 0.0), center + point(radius, 0.0))
  "M{coordinates(left)}{arc(radius, right)}{arc(radius, left)}Z"
}
