// A sketch that's being worked on, and its earlier versions. The page changes its sketch only
// through these methods.
import extra/undo
import ./curve { Curve }
import ./flick { lift_along, merge_along, split_along }
import ./gathering { Eagerness }
import ./geometry { Point }
import ./neaten { neaten }
import ./neaten_drawn { neaten_drawn }
import ./settling { changes_only_what_it_joins }
import ./sketch {
  Sketch, differs_only_in_finish, differs_only_in_last_finish, still_changes_only_what_it_joins,
}
import ./tool { Tool }
import ./trim { trim_along }

const most_steps = 300

pub const pointer_to_lift =
  "A line with no junction can't be trimmed. Use Lift to take its ink off."

pub type Draft {
  pub readonly sketch: Sketch,
  pub readonly history: undo.History<Sketch>,
  // A run of changes to the eagerness is one step to undo.
  is_adjusting: Bool = false,
}
  claim @history.max_steps == most_steps
  // Nothing but a step through the history can take a stroke away, or change one.
  claim every method except [step_back, step_forward] { has_every_stroke(@sketch, old @sketch) }

// It has no past, so Undo can't bring back another sheet, or save over another tab's strokes.
pub fn Draft.new(take sketch: Sketch) -> Draft {
  claim identical(result.sketch, sketch)
  claim not result.history.can_undo() and not result.history.can_redo()

  Draft { sketch, history: undo.History<Sketch>.new(max_steps: most_steps) }
}

// Draws a stroke or makes a flick. One that does nothing says why, and leaves no step to undo.
pub fn Draft.use_tool(
  edit self,
  tool: Tool,
  trace: [Point],
  grain: F64,
  neatens_strokes: Bool = false,
) -> Text? {
  require not trace.is_empty()
  spec count = old @sketch.strokes.size
  claim if tool == :draw {
    result is none
      and @sketch.strokes.size == count + 1
      and identical(@sketch.strokes[count].trace, trace)
      and changes_only_what_it_joins(
        @sketch.strokes[count],
        old @sketch.bundles,
        @sketch.bundles,
        @sketch.eagerness,
      )
  } else {
    @sketch.strokes.size == count
  }

  // Neatening as it's drawn only changes the finish of the stroke's own line, and never a flick.
  spec plain = applied(old @sketch, tool, trace, grain)
  claim result is not none or differs_only_in_last_finish(@sketch, plain)
  claim result is not none or (tool == :draw and neatens_strokes) or identical(@sketch, plain)

  claim tool != :trim or differs_only_in_finish(@sketch, old @sketch)
  claim if result is none {
    identical(undone(self).sketch, old @sketch)
  } else {
    identical(self, old self)
  }

  var changed = @sketch
  if apply(edit changed, tool, trace, grain) is some(excuse) { return excuse }
  if tool == :draw and neatens_strokes {
    spec drawn = changed
    neaten_drawn(edit changed, @sketch.bundles)
    proof still_changes_only_what_it_joins(@sketch, drawn, changed)
  }

  @history.record(replace(edit @sketch, changed))
  @is_adjusting = false
  none
}

fn apply(edit sketch: Sketch, tool: Tool, trace: [Point], grain: F64) -> Text? {
  flick = Curve.through(trace, grain)
  match tool {
    :draw => sketch.draw(trace, grain)
    :split => if not split_along(edit sketch, flick) {
      return "Flick a line that has two or more strokes."
    }
    :lift => if not lift_along(edit sketch, flick) { return "That flick didn't touch a line." }
    :trim => match trim_along(edit sketch, flick) {
      :done => {}
      :missed => return "That flick didn't cross a line."
      :left_a_line => return pointer_to_lift
    }
    :merge => match merge_along(edit sketch, flick) {
      :done => {}
      :missed => return "Touch both lines in one flick."
      :refused(:would_clash) => return "Those lines cross or fork, so they stay apart."
      :refused(:too_far) => return "Those are too far apart to be one line."
      :refused(:not_at_ends) => return "Flick from the end of one line to the end of the other."
    }
  }

  none
}

// Returns how many ends it changed. If that's none, it leaves no step to undo.
pub fn Draft.neaten(edit self) -> Int {
  claim differs_only_in_finish(@sketch, old @sketch)
  claim if result > 0 {
    identical(undone(self).sketch, old @sketch)
  } else {
    identical(self, old self)
  }

  var changed = @sketch
  ends = neaten(edit changed)
  if ends > 0 {
    @history.record(replace(edit @sketch, changed))
    @is_adjusting = false
  }

  ends
}

// Returns false if it was that already.
pub fn Draft.set_eagerness(edit self, eagerness: Eagerness) -> Bool {
  claim @sketch.eagerness == eagerness and identical(@sketch.strokes, old @sketch.strokes)
  claim result or identical(self, old self)

  if eagerness == @sketch.eagerness { return false }
  if not @is_adjusting { @history.record(copy @sketch) }
  @is_adjusting = true
  @sketch.regather(eagerness)
  true
}

// These return false if there's no step to take. Each puts back exactly what the other changed.
pub fn Draft.step_back(edit self) -> Bool {
  claim result == old @history.can_undo()
  claim identical(if result { redone(self).sketch } else { @sketch }, old @sketch)

  @is_adjusting = false
  @history.undo(edit @sketch)
}

pub fn Draft.step_forward(edit self) -> Bool {
  claim result == old @history.can_redo()
  claim identical(if result { undone(self).sketch } else { @sketch }, old @sketch)

  @is_adjusting = false
  @history.redo(edit @sketch)
}

// The rest are the terms that claims are written in.

spec fn has_every_stroke(sketch: Sketch, earlier: Sketch) -> Bool {
  earlier.strokes.size <= sketch.strokes.size
    and identical(sketch.strokes[..earlier.strokes.size], earlier.strokes)
}

fn applied(take sketch: Sketch, tool: Tool, trace: [Point], grain: F64) -> Sketch {
  _ = apply(edit sketch, tool, trace, grain)
  sketch
}

fn undone(take draft: Draft) -> Draft {
  _ = draft.history.undo(edit draft.sketch)
  draft
}

fn redone(take draft: Draft) -> Draft {
  _ = draft.history.redo(edit draft.sketch)
  draft
}
