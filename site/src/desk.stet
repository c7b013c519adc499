// The sketch that's being worked on, and its earlier versions.
import extra/undo
import widgets/toasts
import ./curve { Curve }
import ./flick { lift_along, merge_along, split_along }
import ./gathering { Eagerness }
import ./geometry { Point }
import ./replay
import ./sketch { Sketch }
import ./sketchbook
import ./tool { Tool }

pub var sketch = Sketch()
pub var history = undo.History<Sketch>.new(max_steps: 300)
pub var tool = Tool.draw

// A run of changes to the eagerness is one step to undo.
var is_adjusting = false

fn begin_step() {
  @history.record(copy @sketch)
  @is_adjusting = false
}

// Whatever has changed is kept at once, and shown in place of any replay.
fn end_step() {
  replay.stop()
  sketchbook.keep(@sketch)
}

pub fn pick_up(tool: Tool) { @tool = tool }

// Draws a stroke or makes a flick. One that does nothing says why, and leaves no step to undo.
pub fn use_tool(tool: Tool, trace: [Point], grain: F64) {
  var changed = @sketch
  if apply(edit changed, tool, trace, grain) is some(excuse) {
    return toasts.show(excuse, duration: 4s)
  }

  begin_step()
  @sketch = changed
  end_step()
}

fn apply(edit sketch: Sketch, tool: Tool, trace: [Point], grain: F64) -> Text? {
  flick = Curve.through(trace, grain)
  match tool {
    :draw => sketch.draw(trace, grain)
    :split => if not split_along(edit sketch, flick) {
      return "Flick a line that has two or more strokes."
    }
    :lift => if not lift_along(edit sketch, flick) { return "That flick didn't touch a line." }
    :merge => match merge_along(edit sketch, flick) {
      :done => {}
      :missed => return "Touch both lines in one flick."
      :refused(:would_clash) => return "Those lines cross or fork, so they stay apart."
      :refused(:too_far) => return "Those are too far apart to be one line."
    }
  }

  none
}

pub fn set_eagerness(eagerness: Eagerness) {
  if eagerness == @sketch.eagerness { return }
  if not @is_adjusting { begin_step() }
  @is_adjusting = true
  @sketch.regather(eagerness)
  end_step()
}

pub fn step_back() {
  if @history.undo(edit @sketch) { end_step() }
  @is_adjusting = false
}

pub fn step_forward() {
  if @history.redo(edit @sketch) { end_step() }
  @is_adjusting = false
}

// Puts another sketch on the desk, which has no past.
pub fn lay_out(take sketch: Sketch) {
  @sketch = sketch
  replay.stop()
  @tool = :draw
  @history.clear()
  @is_adjusting = false
}
