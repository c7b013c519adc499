import ./helpers/shapes { curve, furthest }
import ./helpers/sketches { sketch_of }
import ./sketch { Sketch }

// Whether a shape has a line that follows it from end to end, and goes nowhere else.
fn is_inked(shape: [Point], sketch: Sketch) -> Bool {
  aim = curve(shape)
  leeway = 0.7 * aim.wobble()
  sketch.bundles.any(
    bundle => bundle.line.bounds.is_within(0.0, aim.bounds)
      and furthest(aim, bundle.line.points) < leeway
      and furthest(bundle.line, shape) < leeway
  )
}

test "every line that the hand meant gets one ink line" {
  sketch = sketch_of(traces())
  for shape in shapes() { expect is_inked(shape, sketch) }

  // The others are the eye, its pupil and the sun.
  expect sketch.bundles.size == shapes().size + 3
}

test "moving the eagerness and moving it back gives the same drawing" {
  drawn = sketch_of(traces())
  var adjusted = copy drawn
  adjusted.regather(1)
  expect adjusted.bundles.size > drawn.bundles.size
  adjusted.regather(drawn.eagerness)
  expect adjusted == drawn
}
