// Strokes that are drawn at different zooms. Each is judged as it looked on the screen.
import ./geometry { Point, point }
import ./helpers/ruler { widest_gap }
import ./helpers/shapes { arc, line, path }
import ./sketch { Sketch }

// The paper under some points of the screen, which has its origin at the paper's.
fn Sketch.draw_zoomed(edit self, on_screen: [Point], zoom: F64) {
  @draw(on_screen.map(at => at / zoom), 1.0 / zoom)
}

// In pixels, how far the ink gets from a stroke, on the screen that it was drawn on.
fn uninked(sketch: Sketch, on_screen: [Point], zoom: F64) -> F64 {
  widest_gap(on_screen, sketch.bundles.map(bundle => bundle.line.points.map(at => at * zoom)))
}

// It runs along the end of a line that stops at the origin, and goes on over two square teeth.
fn battlement(side: F64) -> List<Point> {
  steps = [(0, 0), (0, 1), (1, 1), (1, 0), (2, 0), (2, 1), (3, 1), (3, 0), (5, 0)]
  path([(-100.0, 0.0)] + steps.map(((x, y)) => (60.0 + F64(x) * side, -F64(y) * side)))
}

test "detail that's drawn close up isn't smoothed away by the line that it carries on" {
  (far, side) = each((0.2, 100.0), (1.0, 45.0))
  var sketch = Sketch()
  sketch.draw_zoomed(line(-400.0, 0.0, 0.0, 0.0), far)
  sketch.draw_zoomed(battlement(side), 4.0)
  expect uninked(sketch, battlement(side), 4.0) <= 2.5
}

// From 0.2 to 4, as on the page.
type Fifths = Int where 1 <= it <= 20
type Leg = Int where 40 <= it <= 160
type Rise = Int where -160 <= it <= 160
type Legs = List<(Leg, Rise)> where it.size <= 5

fn zooms(a: Fifths, b: Fifths) -> (F64, F64) { (F64(min(a, b)) / 5.0, F64(max(a, b)) / 5.0) }

// These are README.md's limits. The wider one is give or take a pixel of the further screen.
test "any corners that carry a line on keep their ink, at any two zooms" (
  legs: Legs,
  a: Fifths,
  b: Fifths,
  is_detail_first: Bool,
) {
  (far, near) = zooms(a, b)
  var detail = line(-100.0, 0.0, 60.0, 0.0), sketch = Sketch()
  for i, (run, rise) in legs { detail.push(detail[i + 1] + point(F64(run), F64(rise))) }
  if is_detail_first { sketch.draw_zoomed(detail, near) }
  sketch.draw_zoomed(line(-400.0, 0.0, 0.0, 0.0), far)
  if not is_detail_first { sketch.draw_zoomed(detail, near) }
  expect uninked(sketch, detail, near) <= (if near <= 4.0 * far { 15.0 } else { 45.0 + near / far })
}

type Spacing = Int where 2 <= it <= 20

// README.md gives 45 pixels as the furthest that later tries can pull a line from an earlier one.
test "hatching close up doesn't drag the ink further than it would at one zoom" (
  spacing: Spacing,
  a: Fifths,
  b: Fifths,
) {
  set_time_limit(120s)
  (far, near) = zooms(a, b)
  strokes = List.filled_by(12, i => line(-300.0, F64(i * spacing), 300.0, F64(i * spacing)))
  var sketch = Sketch()
  sketch.draw_zoomed(line(-400.0, 0.0, 400.0, 0.0), far)
  for stroke in strokes { sketch.draw_zoomed(stroke, near) }
  for stroke in strokes { expect uninked(sketch, stroke, near) <= 46.0 }
}

// A pad that never mixed zooms would pass the tests above.
test "a try at a curve joins it, however close up it's drawn" (a: Fifths, b: Fifths) {
  (far, near) = zooms(a, b)
  half_sweep = min(40.0 * far / near, 40.0)
  var sketch = Sketch()
  sketch.draw_zoomed(arc(200.0, 0.0, 180.0), far)
  sketch.draw_zoomed(
    arc(200.0, 90.0 - half_sweep, 90.0 + half_sweep).map(at => at * near / far + point(0.0, 5.0)),
    near,
  )
  expect sketch.bundles.size == 1
}

test "a line can be carried on from twice as close, but no closer" {
  for (near, lines) in [(2.0, 1), (2.1, 2)] {
    var sketch = Sketch()
    sketch.draw_zoomed(line(-400.0, 0.0, 0.0, 0.0), 1.0)
    sketch.draw_zoomed(line(-100.0, 0.0, 200.0, 0.0), near)
    expect sketch.bundles.size == lines
  }
}
