// The shape that a pen leaves when it follows a line.
import json { Json }
import ./bezier { coordinates, curves_through, tangent }
import ./corner { corners, sharpened }
import ./curve { Curve }
import ./end { End }
import ./finish { Finish }
import ./geometry { Point, ease, point }
import ./inking { Inking }
import ./track { Span, Track }

// A brush swells and tapers, so its path is an outline to fill. A liner's is a path to stroke.
pub table Nib | label: Str {
  brush       | "Brush"
  liner       | "Liner"
}

pub type Weight = Int where 1 <= it <= 12

pub data Pen { nib: Nib = :brush, weight: Weight = 5 }

pub Nib is Json
pub Pen is Json

pub fn Pen.width(self) -> F64 {
  F64(@weight * (if @nib == :brush { 10 } else { 7 })) / 10.0
}

// A canvas leaves out a path that has no length, round caps and all.
const shortest_mark = 0.1

// Only a whole line can be a dot or a loop.
pub fn Pen.path(self, line: Curve) -> Text {
  start = End.first.point_of(line)
  if @nib == :brush and line.is_dot() { return disc(start, 0.65 * @width()) }
  if @nib == :liner and line.length() < shortest_mark {
    return @follow([Section { points: [start, start + point(shortest_mark, 0.0)] }], line)
  }

  var path = @follow(@sections_of_line(line), line)
  if @nib == :liner and line.is_closed { path.add("Z") }
  path
}

pub fn Pen.piece_path(self, piece: Track, inking: Inking) -> Text {
  @follow(@sections_of_piece(piece, inking), inking.line)
}

// It's empty if the whole line is bare.
pub fn Pen.finished_path(self, line: Frozen<Curve>, finish: Finish) -> Text {
  if finish.is_whole() { return @path(line) }
  inking = Inking(line, finish)
  inking.pieces.map(piece => @piece_path(piece, inking)).join("")
}

// The ink from one corner to the next, as evenly spaced points.
type Section {
  points: List<Point>,
  // The rest is only for a brush: its radius at each point, and how each end is capped.
  radii: List<F64> = [],
  caps: (F64, F64) = (round_cap, round_cap),
}

// A cap is an arc, whose radius is the brush's there times one of these. A squared end still bulges
// by a quarter of the brush's radius, so that it can't leave a hairline.
const round_cap = 1.0
const square_cap = 2.125

// A whole line and a piece of one differ only in how their sections are found.
// - A whole line's own points are evenly spaced already, and the brush tapers toward both ends.
// - A piece can be cut between two points, and can have a tail, so it's spaced out afresh. The
//   brush has to keep its whole body at an end that was cut or carried on.
// A whole line could be spaced out afresh too, but that takes longer, and would move the numbers in
// the art that's saved.

fn Pen.sections_of_line(self, line: Curve) -> List<Section> {
  found = corners(line)
  (points, radius) = (sharpened(line, found), @width() / 2.0)
  cuts = [0] + found.map(corner => corner.at).filter(i => i > 0) + [line.steps()]
  List.filled_by(cuts.size - 1, k => {
    var section = Section { points: points[cuts[k]..=cuts[k + 1]] }
    if @nib == :brush {
      section.radii = List.filled_by(section.points.size, i => radius * pressure(line, cuts[k] + i))
    }

    section
  })
}

fn Pen.sections_of_piece(self, piece: Track, inking: Inking) -> List<Section> {
  cuts = [piece.span().from] + piece.corners + [piece.span().to]
  List.filled_by(cuts.size - 1, k => {
    places = Span { from: cuts[k], to: cuts[k + 1] }.places(inking.line.step)
    var section = Section { points: places.map(place => piece.point_at(place)) }
    if @nib == :brush {
      section.radii = radii_along(piece, places, inking, @width())
      section.caps = (cap_at(places[0], inking), cap_at(places[places.size - 1], inking))
    }

    section
  })
}

// A liner goes on from each section into the next. A brush gives each its own outline, and their
// round ends overlap to make the corners.
fn Pen.follow(self, sections: [Section], line: Curve) -> Text {
  match @nib {
    :brush => sections.map(section => swath(section, leeway(line))).join("")
    :liner => {
      curves = sections.map(section => curves_through(section.points, leeway(line)))
      "M{coordinates(sections[0].points[0])}{curves.join("")}"
    }
  }
}

fn swath(section: Section, leeway: F64) -> Text {
  Section { points, radii, caps } = section
  sideways = List.filled_by(points.size, i => tangent(points, i).perpendicular() * radii[i])
  there = List.filled_by(points.size, i => points[i] + sideways[i])
  back = List.filled_by(points.size, i => points[i] - sideways[i]).reversed()
  "M{coordinates(there[0])}{curves_through(there, leeway)}"
    + "{arc(caps.1 * radii[radii.size - 1], back[0])}{curves_through(back, leeway)}"
    + "{arc(caps.0 * radii[0], there[0])}Z"
}

fn cap_at(place: F64, inking: Inking) -> F64 {
  if inking.is_squared_at(place) { square_cap } else { round_cap }
}

// The brush only tapers toward an end that's untouched.
fn radii_along(piece: Track, places: [F64], inking: Inking, width: F64) -> List<F64> {
  (line, span) = (inking.line, piece.span())
  untouched = End.all.filter(end => inking.is_untouched(span, end)).map(end => end.of(span))
  taper = min(taper_of(line), span.length())
  places.map(place => {
    room = untouched.map(end => (place - end).abs()).min() else taper
    width / 2.0 * pressure_at(room / taper, piece.heading_at(place, 2.0 * line.step))
  })
}

fn pressure(line: Curve, i: Int) -> F64 {
  pressure_at(line.room_at(F64(i)) / taper_of(line), line.headings[i])
}

// A brush lands and lifts lightly, and is broadest when it's pulled across its tip.
fn pressure_at(share_of_taper: F64, heading: Point) -> F64 {
  landed = 0.2 + 0.8 * ease(0.15 + share_of_taper)
  across = heading.cross(point(0.8, -0.6))
  landed * (0.62 + 0.6 * across * across)
}

fn taper_of(line: Curve) -> F64 { min(line.length() / 2.5, 70.0 * line.grain) }

fn leeway(line: Curve) -> F64 { 0.25 * line.grain }

fn arc(radius: F64, to: Point) -> Text {
  "A{coordinates(point(radius, radius))} 0 0 0 {coordinates(to)}"
}

fn disc(center: Point, radius: F64) -> Text {
  (left, right) = (center - point(radius, 0.0), center + point(radius, 0.0))
  "M{coordinates(left)}{arc(radius, right)}{arc(radius, left)}Z"
}
