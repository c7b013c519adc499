// Only Trim leaves a gap in the middle of a line's ink.
import ./drawn { drawn_neatly }
import ./geometry { Point }
import ./neaten { neaten }
import ./scenes { ink_of, look_like }
import ./shapes { line }
import ./sketch { Sketch, sketch_of }

fn level(from: F64, to: F64) -> List<Point> { line(from, 300.0, to, 300.0) }

// The level line is stroke 1, and has been cut back to the upright at x = 400.
fn cut_from(end: F64) -> Sketch {
  var sketch = sketch_of([line(400.0, 200.0, 400.0, 400.0), level(200.0, end)])
  _ = neaten(edit sketch)
  sketch
}

test "a line that the button cut back is whole once it's carried on, in two strokes" {
  var sketch = cut_from(415.0)
  for trace in [level(403.0, 421.0), level(405.0, 600.0)] { sketch.draw(trace, 1.0) }
  expect look_like(ink_of(sketch, 1), [level(200.0, 600.0)])
}

test "or in short ones, with a press after each" {
  var sketch = cut_from(412.0)
  for end in [419.0, 426.0, 433.0, 440.0] {
    sketch.draw(level(end - 18.0, end), 1.0)
    _ = neaten(edit sketch)
  }

  sketch.draw(level(430.0, 520.0), 1.0)
  expect look_like(ink_of(sketch, 1), [level(200.0, 520.0)])
}

test "a short stroke that unites two lines leaves no hole where one was cut back to the other" {
  sketch =
    drawn_neatly([line(437.0, 301.0, 458.0, 300.0), level(415.0, 441.0), level(425.0, 449.0)])
  expect sketch.bundles.size == 1 and ink_of(sketch, 0).size == 1
  expect look_like(ink_of(sketch, 0), [level(415.0, 458.0)], within: 1.0)
}

test "a post that was cut back twice is whole once it's carried on" {
  sketch = drawn_neatly([
    line(200.0, 300.0, 400.0, 500.0), line(250.0, 385.0, 450.0, 385.0),
    line(300.0, 250.0, 300.0, 416.0), line(308.0, 250.0, 308.0, 416.0),
    line(305.0, 400.0, 305.0, 600.0),
  ])
  expect look_like(ink_of(sketch, 2), [line(305.0, 250.0, 305.0, 600.0)], within: 1.0)
}
