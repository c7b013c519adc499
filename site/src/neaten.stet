// Neaten mends the ends that overshoot a junction, or stop short of one.
import ./contact { Contact }
import ./finish { Finish }
import ./inking { Inking, leading_out }
import ./junction { junctions }
import ./sketch { Sketch, differs_only_in_finish }
import ./tip { Tip, tips_of }
import ./track { Track, hair }

// In pixels, how near an end has to be to the middle of other ink to be at a junction. The finest
// pen would show a wider gap.
const touching = 0.5

// In the order that they're tried.
type Rule = cut_back | carry_on

// Returns how many ends it changed.
pub fn neaten(edit sketch: Sketch) -> Int {
  claim differs_only_in_finish(sketch, old sketch)
  claim result > 0 or identical(sketch, old sketch)

  before = sketch.inkings()
  var inks = copy before
  mend_all(edit inks)
  changed = List.filled_by(inks.size, i => ends_changed(before, inks, i)).sum()
  if changed > 0 { sketch.refinish(inks.map(ink => ink.finish)) }
  changed
}

// A stub that's cut right back loses both its tips, but only one of them was an end to mend.
fn ends_changed(before: [Inking], after: [Inking], i: Int) -> Int {
  now = tips_of(after, i)
  moved =
    tips_of(before, i).count(tip => now.all(each => each.end != tip.end or each.point != tip.point))
  moved - (before[i].pieces.size - after[i].pieces.size)
}

// One mend can make a junction for another end, as when a line is carried on to one that overshoots
// it. So each rule waits until the earlier ones have nothing left to do, and it all ends with a
// look at every end that finds nothing, which is just what a second press would do.
fn mend_all(edit inks: List<Inking>) {
  var has_mended = true
  while has_mended {
    has_mended = false
    var loose = List.filled_by(inks.size, i => i)
    for last_rule in Rule.all {
      while sweep(edit inks, edit loose, last_rule) { has_mended = true }
    }
  }
}

// Mends each end of the `loose` lines that it can, and keeps only the lines that have one left.
// Returns whether it mended any.
fn sweep(edit inks: List<Inking>, edit loose: List<Int>, last_rule: Rule) -> Bool {
  var has_mended = false, still_loose = List<Int>()
  for i in loose {
    var is_loose = false, k = 0
    while tips_of(inks, i).get(k) is some(tip) {
      k += 1
      if is_at_junction(tip, inks) { continue }
      if mend(tip, edit inks, last_rule) { has_mended = true } else { is_loose = true }
    }

    if is_loose { still_loose.push(i) }
  }

  loose = still_loose
  has_mended
}

fn mend(tip: Tip, edit inks: List<Inking>, last_rule: Rule) -> Bool {
  for rule in Rule.all[..=Int(last_rule)] {
    found = match rule {
      :cut_back => cut_back(tip, inks)
      :carry_on => carried_on(tip, inks)
    }

    inks[tip.ink] = Inking(inks[tip.ink].line, found else continue)
    return true
  }

  false
}

fn is_at_junction(tip: Tip, inks: [Inking]) -> Bool {
  nearest_junction(Track.through([tip.point, tip.point], start: tip.place()), tip, inks) is not none
}

fn nearest_junction(track: Track, tip: Tip, inks: [Inking]) -> Contact? {
  junctions(track, tip.ink, inks, touching).min_by(each => (each.place - tip.place()).abs())
}

fn cut_back(tip: Tip, inks: [Inking]) -> Finish? {
  ink = inks[tip.ink]
  last_of_it = ink.route.part(tip.end.span(tip.behind(tip.reach), tip.place()))
  met = try nearest_junction(last_of_it, tip, inks)
  if (met.place - tip.place()).abs() <= hair { none } else { tip.cut_back(met.place, ink) }
}

fn carried_on(tip: Tip, inks: [Inking]) -> Finish? {
  ahead = leading_out(tip.end, tip.place(), [tip.point, tip.point + tip.heading * tip.reach])
  met = try nearest_junction(ahead, tip, inks)
  tip.led_on(tip.place(), [met.point], inks[tip.ink])
}
