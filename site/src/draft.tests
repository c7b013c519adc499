import ./geometry { point }
import ./helpers/inks { ink_of, look_like }
import ./helpers/scenes { posts }
import ./helpers/shapes { line }

// With so few rows, strokes often share a line, and flicks often touch one.
type Row = Int where 0 <= it <= 5
type Step = use(Tool, Row) | adjust(Eagerness) | back | forward
type Steps = List<Step> where it.size <= 24

fn traces(draft: Draft) -> List<List<Point>> { draft.sketch.strokes.map(stroke => stroke.trace) }

fn trace_for(tool: Tool, row: Row, serial: Int) -> List<Point> {
  y = 9.0 * F64(row)
  if tool == :draw { line(0.0, y, 100.0 + F64(serial), y) } else { line(50.0, y, 50.0, y + 20.0) }
}

// The claims look one step back or forward. This follows the whole history.
test "the strokes are always those that were drawn and not undone" (steps: Steps) {
  var draft = Draft(Sketch()), versions: List<List<List<Point>>> = [[]], now = 0
  var is_adjusting = false
  for serial, step in steps {
    var next: List<List<Point>>? = none
    match step {
      :use(tool, row) => {
        trace = trace_for(tool, row, serial)
        if draft.use_tool(tool, trace, 1.0) is none {
          next = if tool == :draw { versions[now] + [trace] } else { versions[now] }
          is_adjusting = false
        }
      }
      :adjust(eagerness) => if draft.set_eagerness(eagerness) {
        if not is_adjusting { next = versions[now] }
        is_adjusting = true
      }
      :back => {
        expect draft.step_back() == (now > 0)
        (now, is_adjusting) = (max(now - 1, 0), false)
      }
      :forward => {
        expect draft.step_forward() == (now < versions.size - 1)
        (now, is_adjusting) = (min(now + 1, versions.size - 1), false)
      }
    }

    if next is some(version) {
      now += 1
      versions.truncate(now)
      versions.push(version)
    }

    expect traces(draft) == versions[now]
  }
}

test "when the oldest steps are forgotten, their strokes stay" {
  var draft = Draft(Sketch())
  for i in 0..305 { _ = draft.use_tool(:draw, [point(F64(i), 0.0)], 1.0) }
  for left in reverse 5..305 {
    expect draft.step_back() and draft.sketch.strokes.size == left
  }

  expect not draft.step_back() and draft.sketch.strokes.size == 5
  for size in 6..=305 {
    expect draft.step_forward() and draft.sketch.strokes.size == size
  }
}

test "a stroke and its mending are one step to undo and redo" {
  var draft = Draft(Sketch()), versions = List<Sketch>()
  for trace in [posts()[0], posts()[1], line(306.0, 250.0, 306.0, 412.0)] {
    expect draft.use_tool(:draw, trace, 1.0, neatens_strokes: true) is none
    versions.push(draft.sketch)
  }

  expect look_like(ink_of(versions[1], 1), [line(300.0, 250.0, 300.0, 400.0)])
  expect look_like(ink_of(versions[2], 1), [line(304.0, 250.0, 304.0, 400.0)], within: 2.0)
  for i in [1, 0] { expect draft.step_back() and draft.sketch == versions[i] }
  for i in [1, 2] { expect draft.step_forward() and draft.sketch == versions[i] }
}

test "a flick mends nothing, though strokes would" {
  var draft = Draft(Sketch())
  for trace in [posts()[0], posts()[4], posts()[1]] { _ = draft.use_tool(:draw, trace, 1.0) }
  flick = line(580.0, 420.0, 620.0, 420.0)
  expect draft.use_tool(each(Tool.trim, :lift), flick, 1.0, neatens_strokes: true) is none
  expect look_like(ink_of(draft.sketch, 2), [posts()[1]])
}
