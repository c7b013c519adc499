// Which ends a flick of Merge joins.
import ./flick { Outcome, merge_along }
import ./geometry { Point }
import ./scenes { ink_of, is_inked_at, look_like, room }
import ./shapes { curve, line, path }
import ./sheet { Sheet, reopened }
import ./sketch { Sketch, sketch_of }

pub fn merge_across(edit sketch: Sketch, x1: F64, y1: F64, x2: F64, y2: F64) -> Outcome {
  merge_along(edit sketch, curve(line(x1, y1, x2, y2)))
}

fn reloaded(sketch: Sketch) -> Sketch { reopened(Sheet.of(sketch, Moment.from_ms(0))) }

fn is_one_line(sketch: Sketch, shape: [Point], within: F64 = 0.5) -> Bool {
  sketch.bundles.size == 1 and look_like(ink_of(sketch, 0), [shape.list()], within: within)
}

test "a flick closes one opening of a room, and it stays so" {
  [left, right] = room() else panic("A room has two halves.")
  (from, to, y, shape) = each(
    (460.0, 520.0, 200.0, left.reversed() + right),
    (480.0, 520.0, 450.0, left + right.reversed()),
  )
  var sketch = sketch_of(room())
  expect merge_across(edit sketch, from, y, to, y) == :done and is_one_line(sketch, shape)
  sketch.draw(line(300.0, 250.0, 300.0, 400.0), 1.0)
  expect is_one_line(sketch, shape) and is_one_line(reloaded(sketch), shape)
  for eagerness in [0, 10] {
    sketch.regather(eagerness)
    expect is_one_line(sketch, shape)
  }
}

test "an opening that's too wide is refused, though the other could be closed" {
  var traces = room()
  (traces[0][0].x, traces[1][0].x) = (380.0, 620.0)
  var sketch = sketch_of(traces)
  expect merge_across(edit sketch, 380.0, 200.0, 620.0, 200.0) == :refused(:too_far)
  expect sketch == sketch_of(traces)
}

test "the next side of a spiral is joined to its end, and not to the side that it runs beside" {
  turn = path([(300.0, 200.0), (700.0, 200.0), (700.0, 500.0), (300.0, 500.0), (300.0, 285.0)])
  var sketch = sketch_of([turn, line(320.0, 260.0, 640.0, 260.0)])
  expect merge_across(edit sketch, 300.0, 285.0, 320.0, 260.0) == :done
  expect is_one_line(sketch, turn + line(320.0, 260.0, 640.0, 260.0), within: 4.0)
  expect [200.0, 260.0].all(y => is_inked_at(ink_of(sketch, 0), 500.0, y))
}
