// Neaten as I draw, the switch that has each stroke mend the ends of its own line.
import ./bundle { Bundle }
import ./finish { Finish }
import ./geometry { distance }
import ./inheritance { inked_by_switch }
import ./inking { Inking }
import ./junction { squared_off, touching }
import ./mend { Bend, Work }
import ./mending { mend_all }
import ./nearby { inkings_around, stopping_near }
import ./sketch { Sketch, differs_only_in_last_finish }

// Mends the line that the latest stroke has made or joined, and no other. The `earlier` bundles are
// those from before that stroke.
pub fn neaten_drawn(edit sketch: Sketch, earlier: [Bundle]) {
  require not sketch.bundles.is_empty()
  claim differs_only_in_last_finish(sketch, old sketch)

  at = sketch.bundles.size - 1
  home = sketch.bundles[at]
  joined = earlier.filter(bundle => home.strokes.any(stroke => stroke.id == bundle.strokes[0].id))
  finish = inked_by_switch(home.finish, home.line, joined.map(each => each.as_source()))
  drawn = Inking(home.line, finish)
  sketch.refinish_last(last_mended(inkings_around(drawn, sketch.bundles[..at]) + [drawn]))
}

// Mends the last of some lines by the button's rules, but turns down any mend that would move
// another line, or that would bend an end where the button wouldn't.
pub fn last_mended(inks: [Inking]) -> Finish {
  drawn = inks.size - 1
  var work = Work { ..among_all(inks), fixed: List.filled_by(drawn, i => i) }
  var allowed: List<Bend>? = none
  mend_all(edit work, [drawn], mend => {
    if mend.finishes.any(((i, _)) => i != drawn) { return false }

    // Most strokes have no end to bend, and needn't ask what the button would do.
    if mend.bends.is_empty() { return true }
    if allowed is none { allowed = bends_of_button(inks, drawn) }
    allowed is some(bends) and mend.bends.all(bend => bends.any(each => are_alike(each, bend)))
  })

  // It's squared off even if no end moves, since going over a line keeps its cuts but rounds them.
  squared_off(drawn, work.inks, work.neighbors[drawn])
}

// Only the lines that stop near one's ends can change what the button does with those.
fn bends_of_button(inks: [Inking], drawn: Int) -> List<Bend> {
  var work = among_all(inks), bends = List<Bend>()
  mend_all(edit work, stopping_near(inks, drawn), mend => {
    bends.extend(mend.bends)
    true
  })

  bends
}

// These few lines were all chosen for being near, so each is a neighbor of every other.
fn among_all(inks: [Inking]) -> Work {
  Work { inks, neighbors: List.filled(inks.size, List.filled_by(inks.size, i => i)) }
}

fn are_alike(a: Bend, b: Bend) -> Bool {
  a.ink == b.ink and a.end == b.end and distance(a.toward, b.toward) <= touching
}
