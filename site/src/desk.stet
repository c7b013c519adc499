// The sketch that's being worked on.
import ./example
import ./sketch { Sketch }

pub var sketch = example_sketch()

fn example_sketch() -> Sketch {
  var drawn = Sketch()
  for trace in example.traces() { drawn.draw(trace, 1.0) }
  drawn
}
