// The order in which ends are mended, by the button and by the switch alike.
import ./inking { Inking }
import ./mend { Mend, Rule, Work }
import ./tip { tips_of }

// Mends the ends of the lines at some positions. Each mend is only made if it `is_wanted`. If it
// isn't, the later rules aren't tried in its place: curving in would blunt a corner that's left.
//
// One mend can make a junction for another end, as when a line is carried on to one that overshoots
// it. So each rule waits until the earlier ones have nothing left to do. It all ends with a look at
// every end that finds nothing, which is all that a second press could find.
pub fn mend_all(edit work: Work, lines: List<Int>, is_wanted: fn(Mend) -> Bool) {
  var loose = copy lines
  for last_rule in Rule.all {
    while sweep(edit work, edit loose, last_rule, is_wanted) {}
  }

  loop {
    loose = copy lines
    if not sweep(edit work, edit loose, :curve_in, is_wanted) { return }
  }
}

// Mends each end of the `loose` lines that it can, and keeps only the lines that have one left.
// Returns whether it mended any.
fn sweep(
  edit work: Work,
  edit loose: List<Int>,
  last_rule: Rule,
  is_wanted: fn(Mend) -> Bool,
) -> Bool {
  var has_mended = false, still_loose = List<Int>()
  for i in loose {
    var is_loose = false, k = 0
    while tips_of(work.inks, i).get(k) is some(tip) {
      k += 1
      if work.is_at_junction(tip) { continue }
      if work.first_mend(tip, last_rule) is some(mend) and is_wanted(mend) {
        for (j, finish) in mend.finishes { work.inks[j] = Inking(work.inks[j].line, finish) }
        has_mended = true
      } else {
        is_loose = true
      }
    }

    if is_loose { still_loose.push(i) }
  }

  loose = still_loose
  has_mended
}
