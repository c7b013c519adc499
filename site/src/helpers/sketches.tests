// How tests make a sketch, flick it and keep it, without a page.
import json
import ../curve { Curve }
import ../flick { merge_along }
import ../gathering { Eagerness, usual_eagerness }
import ../geometry { Point }
import ../merging { merger_for }
import ../neaten_drawn { neaten_drawn }
import ../sheet { Sheet }
import ../sketch { Sketch }
import ../trim { trim_along }
import ./shapes { line }

pub fn sketch_of(traces: [List<Point>], eagerness: Eagerness = usual_eagerness) -> Sketch {
  var sketch = Sketch(eagerness: eagerness)
  for trace in traces { sketch.draw(trace, 1.0) }
  sketch
}

pub fn draw_neatly(edit sketch: Sketch, trace: [Point], grain: F64 = 1.0) {
  earlier = copy sketch.bundles
  sketch.draw(trace, grain)
  neaten_drawn(edit sketch, earlier)
}

pub fn drawn_neatly(traces: [List<Point>]) -> Sketch {
  var sketch = Sketch()
  for trace in traces { draw_neatly(edit sketch, trace) }
  sketch
}

pub fn merge_across(edit sketch: Sketch, x1: F64, y1: F64, x2: F64, y2: F64) -> flick.Outcome {
  merge_along(edit sketch, Curve.through(line(x1, y1, x2, y2), 1.0))
}

// As a flick would that was for these two lines alone.
pub fn merge_first_two(edit sketch: Sketch, path: Curve) {
  sketch.merge(0, 1, merger_for(path, sketch.bundles[0], sketch.bundles[1]))
}

pub fn trim_across(edit sketch: Sketch, x1: F64, y1: F64, x2: F64, y2: F64) -> trim.Outcome {
  trim_along(edit sketch, Curve.through(line(x1, y1, x2, y2), 1.0))
}

pub fn reopened(sheet: Sheet) -> Sketch { json.decode<Sheet>(json.encode(sheet)).sketch() }

pub fn reloaded(sketch: Sketch) -> Sketch { reopened(Sheet.of(sketch, Moment.from_ms(0))) }

// The ids of the strokes in each bundle, in order.
pub fn groups(sketch: Sketch) -> List<List<Int>> {
  sketch.bundles.map(bundle => bundle.strokes.map(stroke => stroke.id).sorted()).sorted()
}
