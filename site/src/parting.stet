// Where a flick parts a bundle. Strokes are never cut, so each goes whole to one side.
import ./bundle { Bundle, widest_wobble }
import ./course { course_along }
import ./curve { Curve, Foot }
import ./end { End }
import ./fidelity { widest_miss }
import ./gathering { is_inked_throughout }
import ./geometry { direction }
import ./lane { Lane, offsets_from, spot_between }

// The ids of some of a bundle's strokes, but never of all or none of them.
// - A flick along the line parts the tries on its left from those on its right.
// - A flick across a chain of short strokes parts those before it from those after.
// - Failing that, the tries part at the widest gap between them.
// - But if that would take the ink across the shape, or off a stroke, the line is cut near the
//   flick.
pub fn leaving(bundle: Bundle, flick: Curve) -> List<Int> {
  require bundle.strokes.size > 1

  line = bundle.line
  contact = line.feet_of(flick).min_by(foot => foot.distance) else panic("A curve has points.")
  is_lengthwise =
    direction(End.first.point_of(flick), End.last.point_of(flick)).dot(contact.heading).abs() > 0.7
  lanes = bundle.strokes.map(stroke => Lane.of(stroke.gist, line))
  sides: List<Bool> = if not is_lengthwise {
    sides_of_cut(bundle, contact)
  } else if spot_between(lanes, line, flick) is some(spot) {
    offsets_from(spot, lanes, line).map(offset => offset > 0.0)
  } else {
    []
  }

  chosen = if sides.has(true) and sides.has(false) {
    sides
  } else {
    past_widest_gap(offsets_from(contact.point, lanes, line))
  }

  var ids = List<Int>()
  for i, stroke in bundle.strokes {
    if chosen[i] { ids.push(stroke.id) }
  }

  // A line that was merged from far apart has no better parts to offer.
  if parts_cleanly(bundle, ids) or (bundle.fit() == :astray and stays_inked(bundle, ids)) {
    return ids
  }

  cuts = cuts_near(bundle, contact)
  if cuts.first_where(cut => parts_cleanly(bundle, cut)) is some(cut) { return cut }
  choices = [ids] + cuts + bundle.strokes.map(stroke => [stroke.id].list())
  choices.first_where(choice => stays_inked(bundle, choice)) else ids
}

fn stays_inked(bundle: Bundle, ids: [Int]) -> Bool {
  (kept, left) = bundle.divided(ids) else panic("There are strokes on both sides.")
  is_inked_throughout(kept) and is_inked_throughout(left)
}

// Each part has to keep to its strokes, and any gap has to be bridged along the old line.
fn parts_cleanly(bundle: Bundle, ids: [Int]) -> Bool {
  (kept, left) = bundle.divided(ids) else panic("There are strokes on both sides.")
  widest = widest_miss * widest_wobble(bundle.strokes)
  [kept, left].all(
    part => part.fit() != :astray
      and course_along(bundle.line, part.line).feet.all(foot => foot.distance <= widest)
  )
}

// For each way to cut the line between the middles of two strokes, the ids of those after the cut.
// The nearest to `spot` come first.
fn cuts_near(bundle: Bundle, spot: Foot) -> List<List<Int>> {
  positions = bundle.strokes.map(stroke => {
    middle = course_along(bundle.line, stroke.gist).feet[stroke.gist.steps() / 2]
    (bundle.line.steps_between(spot.position, middle.position), stroke.id)
  })

  ids = positions.sorted_by(each => each.0).map(each => each.1)
  before = positions.count(each => each.0 <= 0.0)
  ranks = List.filled_by(ids.size - 1, i => i + 1).sorted_by(rank => (rank - before).abs())
  ranks.map(rank => ids[rank..].list())
}

// Whether each stroke lies mostly after the cut. It's empty if most of them go right through it.
fn sides_of_cut(bundle: Bundle, cut: Foot) -> List<Bool> {
  shares = bundle.strokes.map(stroke => {
    feet = bundle.line.feet_of(stroke.gist)
    F64(feet.count(foot => is_after(foot, cut, bundle.line))) / F64(feet.size)
  })

  if shares.count(share => 0.15 < share < 0.85) * 2 > shares.size { return [] }
  shares.map(share => share > 0.5)
}

// A loop is parted into halves.
fn is_after(foot: Foot, cut: Foot, line: Curve) -> Bool {
  lap = F64(line.steps())
  if line.is_closed {
    (foot.position - cut.position).floor_mod(lap) < lap / 2.0
  } else {
    foot.position > cut.position
  }
}

// Going by rank parts even tries that lie exactly on top of each other.
fn past_widest_gap(offsets: [F64]) -> List<Bool> {
  ranked = List.filled_by(offsets.size, i => i).sorted_by(i => offsets[i])
  var widest = 1
  for rank in 2..ranked.size {
    gap = offsets[ranked[rank]] - offsets[ranked[rank - 1]]
    if gap > offsets[ranked[widest]] - offsets[ranked[widest - 1]] { widest = rank }
  }

  List.filled_by(offsets.size, i => ranked[widest..].has(i))
}
