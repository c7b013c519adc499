// What a flick of Merge means: which lines it's for, whether it lays one over another or joins
// their ends, and when it's refused.
import ./bundle { Bundle }
import ./curve { Curve }
import ./end { End, ends_of }
import ./finish { reach_of }
import ./gap { Gap, flicked_gap, have_a_gap }
import ./gathering { is_inked_throughout }
import ./geometry { Point }
import ./join { Join, Part }
import ./meeting { meeting }
import ./spine { lies_along, widest_bundle }
import ./touch { touch_reach, touched }

// Two lines become one that's inked between them, or one that goes on from an end of each.
pub type Merger = overlay | end_to_end(Join)

pub type Refusal = would_clash | too_far | not_at_ends

// Where a flick goes: through two lines where they run side by side, past an end of each, or
// through them anywhere else. These are the three rows of README.md's table.
type Aim = abreast | at_ends(Gap) | elsewhere(Gap)

// A loop has no ends to aim at.
fn aim_of(flick: Curve, a: Curve, b: Curve, may_be_abreast: Bool = true) -> Aim {
  gap = flicked_gap(a, b, flick) else return :abreast
  if may_be_abreast and gap.is_flicked_abreast(flick) { return :abreast }
  if gap.is_passed_by(flick) { :at_ends(gap) } else { :elsewhere(gap) }
}

// The ids of the lines that a flick would try to merge. One that goes from the end of one line to
// the end of another leaves out any that it only crosses on the way.
pub fn planned_merge(bundles: [Bundle], flick: Curve) -> List<Int> {
  ids = touched(bundles, flick)
  lines = bundles.filter(bundle => ids.has(bundle.id()))
  first = bundle_at(End.first.point_of(flick), lines) else return ids
  last = bundle_at(End.last.point_of(flick), lines) else return ids
  if first.id() == last.id() or aim_of(flick, first.line, last.line) is not :at_ends(_) {
    return ids
  }

  links = lines.filter(bundle => is_link(bundle.line, flick)).map(bundle => bundle.id())
  ids.filter(id => id == first.id() or id == last.id() or links.has(id))
}

// The line that's nearest to a spot, if it's within its reach.
fn bundle_at(spot: Point, bundles: [Bundle]) -> read Bundle? {
  nearest = try bundles.min_by(bundle => bundle.line.foot(spot).distance)
  if nearest.line.foot(spot).distance <= reach_of(nearest.line) { nearest } else { none }
}

// Whether a flick goes along the whole of a line, as it does along a row of dashes.
fn is_link(line: Curve, flick: Curve) -> Bool {
  not line.is_closed
    and flick.feet_of(line).all(foot => foot.distance <= 2.0 * touch_reach * flick.grain)
}

// What a flick asks of two of those lines. `is_alone` says that it's for no others. The artist can
// overrule the eagerness, but one line still can't be a crossing or a fork.
pub fn merger_for(flick: Curve, a: Bundle, b: Bundle, is_alone: Bool = true) -> Merger {
  met = meeting(a.line, b.line)
  run_together = met != :apart or are_side_by_side(a.line, b.line)
  if met.is_clash() or (not run_together and meet_in_a_tee(a.line, b.line)) {
    fail Refusal.would_clash
  }

  // A long flick asks this of every pair of the lines that it touches, and most are far apart.
  if not run_together and not have_a_gap(a.line, b.line) { fail Refusal.too_far }
  if run_together and (a.line.is_dot() or b.line.is_dot()) { return :overlay }
  match aim_of(flick, a.line, b.line, may_be_abreast: run_together) {
    :abreast => :overlay
    :at_ends(gap) => :end_to_end(join_across(gap, a, b))

    // A flick that's far from a gap only closes it if there's nothing else that it could mean.
    :elsewhere(gap) => {
      join = join_across(gap, a, b)
      if not is_alone or gap.opposite().can_close() { fail Refusal.not_at_ends }
      :end_to_end(join)
    }
  }
}

fn join_across(gap: Gap, a: Bundle, b: Bundle) -> Join {
  if not gap.can_close() { fail Refusal.too_far }
  Join { first: part_of(a, gap.from()), second: part_of(b, gap.to()) }
}

fn part_of(bundle: Bundle, end: Point) -> Part {
  Part { strokes: bundle.strokes.map(stroke => stroke.id), end }
}

fn are_side_by_side(a: Curve, b: Curve) -> Bool { lies_along(a, b) or lies_along(b, a) }

fn meet_in_a_tee(a: Curve, b: Curve) -> Bool { ends_on_side(a, b) or ends_on_side(b, a) }

fn ends_on_side(stem: Curve, bar: Curve) -> Bool {
  ends_of(stem).any(end => {
    foot = bar.foot(end)
    foot.distance < bar.wobble() and foot.room > 1.5 * bar.wobble()
  })
}

// The two as one bundle. Some refusals have to wait until now, when its line has been inked.
pub fn merged(a: Bundle, b: Bundle, merger: Merger) -> Bundle {
  claim if succeeds {
    identical(result.strokes, a.strokes + b.strokes) and result.status == :pinned
  }

  claim if succeeds { is_inked_throughout(result) }

  united = match merger {
    :overlay => a.united(b, :pinned)
    :end_to_end(join) => a.united(b, :pinned, added: [join])
  }

  both = united else fail Refusal.would_clash
  if not (stands_for(both.line, a.line) and stands_for(both.line, b.line)) {
    fail Refusal.would_clash
  }

  if not is_inked_throughout(both) { fail Refusal.too_far }
  if merger is :overlay and is_chained(both.line, a.line, b.line) { fail Refusal.not_at_ends }
  both
}

// Whether a line passes near all of a curve. If it didn't, some ink would vanish.
fn stands_for(line: Curve, curve: Curve) -> Bool {
  curve.points.all(point => line.foot(point).distance <= widest_bundle * line.wobble())
}

// Lines that soon part can't be laid over each other. The spine then bridges their nearest ends,
// wherever the flick was, and the line is as long as both. A dot can only be reached that way.
fn is_chained(line: Curve, a: Curve, b: Curve) -> Bool {
  not a.is_dot() and not b.is_dot() and line.length() >= a.length() + b.length()
}
