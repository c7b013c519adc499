// The sketch that's being worked on, and the tool that's in hand.
import widgets/toasts
import ./curve { Curve }
import ./draft { Draft, pointer_to_lift }
import ./gathering { Eagerness }
import ./geometry { Point }
import ./look
import ./replay
import ./sketch { Sketch }
import ./sketchbook
import ./tool { Tool }
import ./trim { planned_trim }

var draft = Draft(Sketch())
pub var tool = Tool.draw

pub live sketch = @draft.sketch
pub live can_undo = @draft.history.can_undo()
pub live can_redo = @draft.history.can_redo()

// Whatever has changed is kept at once, and shown in place of any replay.
fn end_step() {
  replay.stop()
  sketchbook.keep(@draft.sketch)
}

pub fn pick_up(tool: Tool) { @tool = tool }

pub fn use_tool(tool: Tool, trace: [Point], grain: F64) {
  leaves_a_line = tool == :trim
    and planned_trim(@draft.sketch.inkings(), Curve.through(trace, grain)).leaves_a_line
  if @draft.use_tool(tool, trace, grain, neatens_strokes: look.neatens_strokes) is some(excuse) {
    return toasts.show(excuse, duration: 4s)
  }

  // A flick may trim one line and leave another.
  if leaves_a_line { toasts.show(pointer_to_lift, duration: 4s) }
  end_step()
}

pub fn neaten() {
  changed = @draft.neaten()
  toasts.show("Neaten changed {changed.with_noun("end", "ends")}.", duration: 4s)
  if changed > 0 { end_step() }
}

pub fn set_eagerness(eagerness: Eagerness) {
  if @draft.set_eagerness(eagerness) { end_step() }
}

pub fn step_back() {
  if @draft.step_back() { end_step() }
}

pub fn step_forward() {
  if @draft.step_forward() { end_step() }
}

// Puts another sketch on the desk, which has no past.
pub fn lay_out(take sketch: Sketch) {
  @draft = Draft(sketch)
  replay.stop()
  @tool = :draw
}
