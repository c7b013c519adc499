// Shows what a flick will do, while it can still be changed.
import ./curve { Curve }
import ./flick { planned_cut, planned_lift, touched }
import ./pen { center_path }
import ./sketch { Sketch }
import ./tool { Tool }

pub view Preview(sketch: Sketch, tool: Tool, flick: Curve) {
  live lines = lines_at_stake(sketch, tool, flick)

  <g class="preview {tool.name}">
    for i, line in @lines key i { <Highlight line={line}/> }
  </g>
}

view Highlight(line: Frozen<Curve>) {
  <path d={center_path(line)}/>
}

// The two lines that a split would make, or the lines that another flick has touched.
fn lines_at_stake(sketch: Sketch, tool: Tool, flick: Curve) -> List<Frozen<Curve>> {
  match tool {
    :draw => []
    :split => halves(sketch, flick) else []
    :merge => lines_of(sketch, touched(sketch.inked(), flick))
    :lift => lines_of(sketch, planned_lift(sketch, flick))
  }
}

fn halves(sketch: Sketch, flick: Curve) -> List<Frozen<Curve>>? {
  cut = try planned_cut(sketch.inked(), flick)
  (kept, left) = try sketch.bundles[try sketch.home_of(cut.bundle)].divided(cut.leaving)
  [kept.line, left.line]
}

fn lines_of(sketch: Sketch, ids: [Int]) -> List<Frozen<Curve>> {
  sketch.bundles.filter(bundle => ids.has(bundle.id())).map(bundle => bundle.line)
}
