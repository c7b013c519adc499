// The Neaten button, which mends every end that overshoots a junction, or stops short of one.
import ./geometry { distance }
import ./inking { Inking }
import ./junction { squared_off }
import ./mend { Work }
import ./mending { mend_all }
import ./nearby { neighbors_of }
import ./sketch { Sketch, differs_only_in_finish }
import ./tip { tips_of }
import ./track { hair }

// Returns how many ends it changed.
pub fn neaten(edit sketch: Sketch) -> Int {
  claim differs_only_in_finish(sketch, old sketch)
  claim result > 0 or identical(sketch, old sketch)

  before = sketch.inkings()
  var work = Work {
    inks: before,
    neighbors: List.filled_by(before.size, i => neighbors_of(before, i)),
  }

  mend_all(edit work, List.filled_by(before.size, i => i), _ => true)
  ends = List.filled_by(before.size, i => ends_changed(before, work.inks, i))
  if ends.sum() <= 0 { return 0 }
  sketch.refinish(List.filled_by(before.size, i => {
    if work.inks[i].finish == before[i].finish {
      before[i].finish
    } else {
      squared_off(i, work.inks, work.neighbors[i])
    }
  }))

  ends.sum()
}

// A stub that's cut right back loses both its tips, but only one of them was an end to mend.
fn ends_changed(before: [Inking], after: [Inking], i: Int) -> Int {
  now = tips_of(after, i)
  moved = tips_of(before, i)
    .count(tip => now.all(each => each.end != tip.end or distance(each.point, tip.point) > hair))
  moved - (before[i].pieces.size - after[i].pieces.size)
}
