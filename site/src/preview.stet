// Shows what a flick will do, while it can still be changed.
import ./bundle { Bundle }
import ./curve { Curve }
import ./finish { Finish }
import ./flick { planned_cut, planned_lift }
import ./merging { planned_merge }
import ./pen { Pen }
import ./sketch { Sketch }
import ./tool { Tool }
import ./trim { planned_trim }

const liner = Pen { nib: :liner }

pub view Preview(sketch: Sketch, tool: Tool, flick: Curve) {
  live bundles = bundles_at_stake(sketch, tool, flick)

  <g class="preview {tool.name}">
    for i, bundle in @bundles key i { <Highlight line={bundle.line} finish={bundle.finish}/> }
    if tool == :trim { <Stretches sketch={sketch} flick={flick}/> }
  </g>
}

view Highlight(line: Frozen<Curve>, finish: Frozen<Finish>) {
  <path d={liner.finished_path(line, finish)}/>
}

// The ink that a trim would take off, or put back.
view Stretches(sketch: Sketch, flick: Curve) {
  live inks = sketch.inkings()
  live plan = planned_trim(@inks, flick)

  for i, stretch in @plan.going key i {
    <path class="going" d={liner.piece_path(stretch.track, @inks[stretch.ink])}/>
  }
  for i, stretch in @plan.returning key i {
    <path class="returning" d={liner.piece_path(stretch.track, @inks[stretch.ink])}/>
  }
}

// The two lines that a split would make, or the lines that a merge or a lift would act on.
fn bundles_at_stake(sketch: Sketch, tool: Tool, flick: Curve) -> List<Bundle> {
  match tool {
    :draw | :trim => []
    :split => halves(sketch, flick) else []
    :merge => with_ids(sketch, planned_merge(sketch.inked(), flick))
    :lift => with_ids(sketch, planned_lift(sketch, flick))
  }
}

fn halves(sketch: Sketch, flick: Curve) -> List<Bundle>? {
  cut = try planned_cut(sketch.inked(), flick)
  (kept, left) = try sketch.bundles[try sketch.home_of(cut.bundle)].divided(cut.leaving)
  [kept, left]
}

fn with_ids(sketch: Sketch, ids: [Int]) -> List<Bundle> {
  sketch.bundles.filter(bundle => ids.has(bundle.id()))
}
