// The drawings that Trim and Neaten are tried on, and how their ink is read back.
import ./geometry { Point, point, snapped }
import ./pen { Pen }
import ./readback { parts_of }
import ./ruler { gap_to, widest_gap }
import ./shapes { arc, line, path }
import ./sketch { Sketch }

pub fn sun_and_horizon() -> List<List<Point>> {
  [arc(100.0, 0.0, 360.0).map(snapped), line(200.0, 360.0, 600.0, 360.0)]
}

pub fn posts() -> List<List<Point>> {
  ends = [(300.0, 390.0), (400.0, 415.0), (500.0, 370.0), (600.0, 430.0)]
  [line(200.0, 400.0, 700.0, 400.0)] + ends.map(((x, y)) => line(x, 250.0, x, y))
}

// Each piece that the liner draws for the line that a stroke is in.
pub fn ink_of(sketch: Sketch, stroke: Int) -> List<List<Point>> {
  bundle = sketch.bundles[sketch.home_of(stroke) else panic("There's no such stroke.")]
  parts_of(Pen { nib: :liner }.finished_path(bundle.line, bundle.finish))
}

// Whether some pieces are these shapes and nothing else, to within so many pixels.
pub fn look_like(pieces: [List<Point>], shapes: [List<Point>], within: F64 = 0.5) -> Bool {
  pieces.all(piece => widest_gap(piece, shapes) <= within)
    and shapes.all(shape => widest_gap(shape, pieces) <= within)
}

pub fn is_inked_at(pieces: [List<Point>], x: F64, y: F64) -> Bool {
  pieces.any(piece => gap_to(piece, point(x, y)) <= 2.0)
}

// Two corners are overshot by one side, one by both, and one by neither.
pub fn rough_box() -> List<List<Point>> {
  [
    line(288.0, 200.0, 512.0, 200.0), line(500.0, 188.0, 500.0, 390.0),
    line(490.0, 400.0, 288.0, 400.0), line(300.0, 390.0, 300.0, 212.0),
  ]
}

pub fn clean_box() -> List<Point> {
  path([(300.0, 200.0), (500.0, 200.0), (500.0, 400.0), (300.0, 400.0), (300.0, 200.0)])
}

// A circle that's drawn from its lowest point, between two walls that just miss it.
pub fn dome() -> List<List<Point>> {
  circle = arc(60.0, 90.0, 450.0).map(at => snapped(at - point(0.0, 50.0)))
  [circle, line(335.0, 250.0, 335.0, 450.0), line(465.0, 250.0, 465.0, 450.0)]
}

// How far down some pieces go, to the nearest pixel.
pub fn lowest(pieces: [List<Point>]) -> Int {
  (pieces.flat_map(piece => piece.map(at => at.y)).max() else 0.0).round().to_int_clamped()
}

// Two halves, with an opening at the top and a narrower one at the bottom.
pub fn room() -> List<List<Point>> {
  [
    path([(460.0, 200.0), (300.0, 200.0), (300.0, 450.0), (480.0, 450.0)]),
    path([(520.0, 200.0), (700.0, 200.0), (700.0, 450.0), (520.0, 450.0)]),
  ]
}
