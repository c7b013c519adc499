// How tests read a sketch's ink back, and measure it.
import ../bundle { Bundle }
import ../curve { Curve }
import ../geometry { Point, direction, point }
import ../pen { Pen, Weight }
import ../sketch { Sketch }
import ./readback { covers, parts_of }
import ./ruler { gap_to, widest_gap, wobble_of }
import ./shapes { furthest }

pub fn only_line(sketch: Sketch) -> Frozen<Curve> {
  [bundle] = sketch.bundles else panic("There are {sketch.bundles.size} lines.")
  bundle.line
}

// Each piece that the liner draws for a line.
pub fn pieces_of(bundle: Bundle) -> List<List<Point>> {
  parts_of(Pen { nib: :liner }.finished_path(bundle.line, bundle.finish))
}

// The pieces of the line that a stroke is in.
pub fn ink_of(sketch: Sketch, stroke: Int) -> List<List<Point>> {
  pieces_of(sketch.bundles[sketch.home_of(stroke) else panic("There's no such stroke.")])
}

pub fn all_ink(sketch: Sketch) -> List<List<Point>> { sketch.inked().flat_map(pieces_of) }

// Whether some pieces are these shapes and nothing else, to within so many pixels.
pub fn look_like(pieces: [List<Point>], shapes: [List<Point>], within: F64 = 0.5) -> Bool {
  pieces.all(piece => widest_gap(piece, shapes) <= within)
    and shapes.all(shape => widest_gap(shape, pieces) <= within)
}

pub fn is_inked_at(pieces: [List<Point>], x: F64, y: F64) -> Bool {
  pieces.any(piece => gap_to(piece, point(x, y)) <= 2.0)
}

// Whether the brush has ink at a spot.
pub fn is_brushed(sketch: Sketch, weight: Weight, spot: Point) -> Bool {
  sketch.inked().any(each => covers(Pen { weight }.finished_path(each.line, each.finish), spot))
}

// How far down some pieces go, to the nearest pixel.
pub fn lowest(pieces: [List<Point>]) -> Int {
  (pieces.flat_map(piece => piece.map(at => at.y)).max() else 0.0).round().to_int_clamped()
}

// Whether the ink passes near all of each stroke. Unless the artist has shaped the line, which may
// leave a gap to bridge, the strokes also have to pass near all of the ink.
pub fn keeps_to_strokes(bundle: Bundle) -> Bool {
  traces = bundle.strokes.map(stroke => stroke.trace)
  wobble = traces.map(trace => wobble_of(trace)).max() else 0.0
  may_be_wide = bundle.status != :gathered and traces.size > 1
  limit = (if may_be_wide { 4.0 } else { 1.6 }) * wobble + 1.0
  traces.all(trace => widest_gap(trace, [bundle.line.points]) <= limit)
    and (may_be_wide or widest_gap(bundle.line.points, traces) <= limit)
}

// What the liner draws, with a point at every pixel.
fn lined(line: Curve) -> Curve {
  Curve.through(parts_of(Pen { nib: :liner }.path(line))[0], 0.25)
}

pub fn liner_ink(sketch: Sketch) -> Curve { lined(only_line(sketch)) }

// How far some ink misses a corner of a shape by, or strays from the shape.
pub fn bluntness_of(ink: Curve, shape: [Point]) -> F64 {
  max(shape.map(corner => ink.foot(corner).distance).max() else 0.0, furthest(ink, shape))
}

// It's the worse of the line itself and what the liner makes of it.
pub fn bluntness(sketch: Sketch, shape: [Point]) -> F64 {
  max(bluntness_of(only_line(sketch), shape), bluntness_of(liner_ink(sketch), shape))
}

pub fn sharpest_turn(sketch: Sketch) -> F64 { sharpest_turn_in(only_line(sketch)) }

// In degrees, the most that the ink's direction changes in 10 pixels.
pub fn sharpest_turn_in(inked: Curve) -> F64 {
  ink = lined(inked).points
  points = if inked.is_closed { ink + ink[1..=10] } else { ink }
  turns = List.filled_by(points.size - 11, i => {
    cosine = direction(points[i], points[i + 1]).dot(direction(points[i + 10], points[i + 11]))
    cosine.clamp(-1.0, 1.0).acos().to_degrees()
  })

  turns.max() else 0.0
}
