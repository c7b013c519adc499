import ./geometry { point }
import ./shapes { line }

// With so few rows, strokes often share a line, and flicks often touch one.
type Row = Int where 0 <= it <= 5
type Step = use(Tool, Row) | adjust(Eagerness) | back | forward
type Steps = List<Step> where it.size <= 24

fn traces(draft: Draft) -> List<List<Point>> { draft.sketch.strokes.map(stroke => stroke.trace) }

fn trace_for(tool: Tool, row: Row, serial: Int) -> List<Point> {
  y = 9.0 * F64(row)
  if tool == :draw { line(0.0, y, 100.0 + F64(serial), y) } else { line(50.0, y, 50.0, y + 20.0) }
}

// The claims look one step back or forward. This follows the whole history.
test "the strokes are always those that were drawn and not undone" (steps: Steps) {
  var draft = Draft(Sketch()), versions: List<List<List<Point>>> = [[]], now = 0
  var is_adjusting = false
  for serial, step in steps {
    var next: List<List<Point>>? = none
    match step {
      :use(tool, row) => {
        trace = trace_for(tool, row, serial)
        if draft.use_tool(tool, trace, 1.0) is none {
          next = if tool == :draw { versions[now] + [trace] } else { versions[now] }
          is_adjusting = false
        }
      }
      :adjust(eagerness) => if draft.set_eagerness(eagerness) {
        if not is_adjusting { next = versions[now] }
        is_adjusting = true
      }
      :back => {
        expect draft.step_back() == (now > 0)
        (now, is_adjusting) = (max(now - 1, 0), false)
      }
      :forward => {
        expect draft.step_forward() == (now < versions.size - 1)
        (now, is_adjusting) = (min(now + 1, versions.size - 1), false)
      }
    }

    if next is some(version) {
      now += 1
      versions.truncate(now)
      versions.push(version)
    }

    expect traces(draft) == versions[now]
  }
}

test "when the oldest steps are forgotten, their strokes stay" {
  var draft = Draft(Sketch())
  for i in 0..305 { _ = draft.use_tool(:draw, [point(F64(i), 0.0)], 1.0) }
  for left in reverse 5..305 {
    expect draft.step_back() and draft.sketch.strokes.size == left
  }

  expect not draft.step_back() and draft.sketch.strokes.size == 5
  for size in 6..=305 {
    expect draft.step_forward() and draft.sketch.strokes.size == size
  }
}
