// Which lines are near enough to matter when ends are mended. Looking at all the rest would give
// the same answer, but would slow every stroke and every press.
import ./bundle { Bundle }
import ./finish { reach_of }
import ./geometry { Bounds, Point, distance }
import ./inking { Inking }
import ./junction { touching }
import ./tip { tips_of }

// How far from where a tip starts it can see other ink. It moves by up to a reach, and then looks
// a reach and a half around it. The rest is to spare.
fn sight(reach: F64) -> F64 { 3.0 * reach }

// How far from where a tip starts it can be met. It may have moved by a reach, and can then offer
// to come another.
fn range(reach: F64) -> F64 { 2.0 * reach }

// The positions of the lines that could come into mending the ends of the one at `i`.
pub fn neighbors_of(inks: [Inking], i: Int) -> List<Int> {
  seen =
    tips_of(inks, i).map(tip => Bounds { low: tip.point, high: tip.point }.padded(sight(tip.reach)))
  if seen.is_empty() { return [] }
  var found = List<Int>()
  for j, ink in inks {
    margin = range(reach_of(ink.line))
    if seen.any(area => ink.bounds.is_within(margin, area)) { found.push(j) }
  }

  found
}

// The ink that could come into mending a line. It's chosen by the bundles' own lines, since working
// out their ink is what takes the time.
pub fn inkings_around(drawn: Inking, others: [Bundle]) -> List<Inking> {
  spots = drawn.pieces.flat_map(piece => [piece.points[0], piece.points[piece.steps()]].list())

  // An end that one of these might meet looks for its own junctions, and may have a longer reach.
  var reach = reach_of(drawn.line)
  for other in others {
    if is_inked_near(other, spots, reach_of(drawn.line)) {
      reach = max(reach, reach_of(other.line))
    }
  }

  others
    .filter(other => is_inked_near(other, spots, reach))
    .map(other => Inking(other.line, other.finish))
}

// Ink that only touches counts too.
fn is_inked_near(bundle: Bundle, spots: [Point], reach: F64) -> Bool {
  margin = sight(reach) + range(reach_of(bundle.line)) + touching
  bundle.status != :lifted and spots.any(spot => {
    bundle.line.bounds.is_within(margin, Bounds { low: spot, high: spot })
      and bundle.line.points.any(each => distance(each, spot) <= margin)
  })
}

// The positions of the lines that have a tip which could meet one of those of the line at `i`.
pub fn stopping_near(inks: [Inking], i: Int) -> List<Int> {
  own = tips_of(inks, i)
  List.filled_by(inks.size, j => j).filter(j => tips_of(inks, j).any(other => {
    own.any(tip => distance(tip.point, other.point) <= range(tip.reach) + range(other.reach))
  }))
}
