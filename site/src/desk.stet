// The sketch that's being worked on, and its earlier versions.
import extra/undo
import ./example
import ./gathering { Eagerness }
import ./geometry { Point }
import ./sketch { Sketch }

pub var sketch = example_sketch()
pub var history = undo.History<Sketch>.new(max_steps: 300)

// A run of changes to the eagerness is one step to undo.
var is_adjusting = false

fn example_sketch() -> Sketch {
  var drawn = Sketch()
  for trace in example.traces() { drawn.draw(trace, 1.0) }
  drawn
}

fn begin_step() {
  @history.record(copy @sketch)
  @is_adjusting = false
}

pub fn draw(trace: [Point], grain: F64) {
  begin_step()
  @sketch.draw(trace, grain)
}

pub fn set_eagerness(eagerness: Eagerness) {
  if eagerness == @sketch.eagerness { return }
  if not @is_adjusting { begin_step() }
  @is_adjusting = true
  @sketch.regather(eagerness)
}

pub fn step_back() {
  @history.undo(edit @sketch)
  @is_adjusting = false
}

pub fn step_forward() {
  @history.redo(edit @sketch)
  @is_adjusting = false
}

pub fn start_over() {
  @sketch = Sketch()
  @history.clear()
  @is_adjusting = false
}
