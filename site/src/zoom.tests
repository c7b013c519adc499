// Strokes that are drawn at different zooms. Each is judged as it looked on the screen.
import ./geometry { Point }
import ./ruler { widest_gap }
import ./shapes { line, path }
import ./sketch { Sketch }

// The paper under some points of the screen, which has its origin at the paper's.
fn Sketch.draw_zoomed(edit self, on_screen: [Point], zoom: F64) {
  @draw(on_screen.map(at => at / zoom), 1.0 / zoom)
}

// In pixels, how far the ink gets from a stroke, on the screen that it was drawn on.
fn uninked(sketch: Sketch, on_screen: [Point], zoom: F64) -> F64 {
  widest_gap(on_screen, sketch.bundles.map(bundle => bundle.line.points.map(at => at * zoom)))
}

// It runs along the end of a line that stops at the origin, and goes on over two square teeth.
fn battlement(side: F64) -> List<Point> {
  steps = [(0, 0), (0, 1), (1, 1), (1, 0), (2, 0), (2, 1), (3, 1), (3, 0), (5, 0)]
  path([(-100.0, 0.0)] + steps.map(((x, y)) => (60.0 + F64(x) * side, -F64(y) * side)))
}

test "detail that's drawn close up isn't smoothed away by the line that it carries on" {
  (far, side) = each((0.2, 100.0), (1.0, 45.0))
  var sketch = Sketch()
  sketch.draw_zoomed(line(-400.0, 0.0, 0.0, 0.0), far)
  sketch.draw_zoomed(battlement(side), 4.0)
  expect uninked(sketch, battlement(side), 4.0) <= 2.5
}
