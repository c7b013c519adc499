// The sketch that's being worked on, and its earlier versions.
import extra/undo
import ./example
import ./geometry { Point }
import ./sketch { Sketch }

pub var sketch = example_sketch()
pub var history = undo.History<Sketch>.new(max_steps: 300)

fn example_sketch() -> Sketch {
  var drawn = Sketch()
  for trace in example.traces() { drawn.draw(trace, 1.0) }
  drawn
}

pub fn draw(trace: [Point], grain: F64) {
  @history.record(copy @sketch)
  @sketch.draw(trace, grain)
}

pub fn step_back() { @history.undo(edit @sketch) }

pub fn step_forward() { @history.redo(edit @sketch) }

pub fn start_over() {
  @sketch = Sketch()
  @history.clear()
}
