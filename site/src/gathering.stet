// When two bundles become one: by themselves, or because the artist says so.
import ./bundle { Bundle, Status, covers, widest_wobble }
import ./curve { Curve }
import ./fidelity { fit_of }
import ./gap { flicked_gap, have_a_gap }
import ./geometry { Point }
import ./join { Join, Part }
import ./meeting { meeting }
import ./spine { lies_along, widest_bundle }

pub type Eagerness = Int where 0 <= it <= 10

pub const usual_eagerness: Eagerness = 5

// The loosest run that's gathered, in wobbles.
fn reach(eagerness: Eagerness) -> F64 { 0.2 + 0.14 * F64(eagerness) }

// How loosely two bundles run together, or none if they should stay apart.
pub fn attraction(a: Bundle, b: Bundle, eagerness: Eagerness) -> F64? {
  claim if result is not none { a.status != :lifted and b.status != :lifted }
  claim if result is not none { meeting(a.line, b.line) is :run(_) }

  if a.status == :lifted or b.status == :lifted { return none }

  // Two lines that the artist has shaped by hand are only ever joined by hand.
  if a.status == :pinned and b.status == :pinned { return none }
  :run(looseness) = meeting(a.line, b.line) else return none
  if looseness <= reach(eagerness) { looseness } else { none }
}

// A key that sorts the closest bundle first.
pub fn closeness_rank(a: Bundle, b: Bundle, eagerness: Eagerness) -> u64 {
  (attraction(a, b, eagerness) else F64.infinity()).ordered_bits()
}

// The two as one bundle, if they run together and one line can stand for them.
pub fn gathered(a: Bundle, b: Bundle, eagerness: Eagerness) -> Bundle? {
  claim if result is some(both) { identical(both.strokes, a.strokes + b.strokes) }
  claim if result is some(both) {
    (both.status == :pinned) == (a.status == :pinned or b.status == :pinned)
  }

  claim if result is some(both) { both.status != :lifted }
  claim if a.status == :pinned and b.status == :pinned { result is none }
  claim if result is some(both) { both.status == :gathered or is_inked_throughout(both) }

  _ = try attraction(a, b, eagerness)
  both = try a.united(b, if b.status == :pinned { Status.pinned } else { a.status })
  if both.status == :gathered { return both }
  if is_inked_throughout(both) and is_no_worse(both, a, b) { both } else { none }
}

// A line that the artist has shaped may bridge a gap, or run between tries that are far apart. A
// new stroke can leave it like that, but can't take it anywhere new, or away from an earlier
// stroke.
fn is_no_worse(both: Bundle, a: Bundle, b: Bundle) -> Bool {
  fit = both.fit()
  if fit == :faithful { return true }

  // A join across a few pixels may or may not be seen as a bridge, from one stroke to the next.
  is_at_a_join = fit == :bridged and not both.joins.is_empty()
  (is_at_a_join or Int(fit) <= max(Int(a.fit()), Int(b.fit())))
    and fit_of(both.line, [a.line, b.line], widest_wobble(both.strokes)) == :faithful
}

// Each merge is judged by the lines as they are, so without this, several could take the ink ever
// further from the first strokes.
pub fn is_inked_throughout(bundle: Bundle) -> Bool {
  covers(bundle.line, bundle.strokes, widest_bundle)
}

// Whether a line passes near all of a curve. If it didn't, some ink would vanish.
fn stands_for(line: Curve, curve: Curve) -> Bool {
  curve.points.all(point => line.foot(point).distance <= widest_bundle * line.wobble())
}

pub type Refusal = would_clash | too_far | not_at_ends

// The artist can overrule the eagerness, but one line still can't be a crossing or a fork.
// `is_alone` says that the flick touches no other line.
pub fn merged(a: Bundle, b: Bundle, flick: Curve, is_alone: Bool) -> Bundle {
  claim if succeeds {
    identical(result.strokes, a.strokes + b.strokes) and result.status == :pinned
  }

  claim if succeeds { is_inked_throughout(result) }

  added = joins_for(a, b, flick, is_alone)
  both = a.united(b, :pinned, added: added) else fail Refusal.would_clash
  if not (stands_for(both.line, a.line) and stands_for(both.line, b.line)) {
    fail Refusal.would_clash
  }

  if not is_inked_throughout(both) { fail Refusal.too_far }
  if added.is_empty() and is_end_to_end(both.line, a.line, b.line) { fail Refusal.not_at_ends }
  both
}

// The join that a flick asks for. There's none where it lays one line over another.
fn joins_for(a: Bundle, b: Bundle, flick: Curve, is_alone: Bool) -> List<Join> {
  met = meeting(a.line, b.line)
  run_together = met != :apart or are_side_by_side(a.line, b.line)
  if met.is_clash() or (not run_together and meet_in_a_tee(a.line, b.line)) {
    fail Refusal.would_clash
  }

  // A long flick asks this of every pair of the lines that it touches, and most are far apart.
  if not run_together and not have_a_gap(a.line, b.line) { fail Refusal.too_far }
  gap = flicked_gap(a.line, b.line, flick) else return []
  if run_together and (a.line.is_dot() or b.line.is_dot() or gap.is_flicked_abreast(flick)) {
    return []
  }

  if not gap.can_close() { fail Refusal.too_far }

  // A flick that's far from a gap only closes it if there's nothing else that it could mean.
  if not gap.is_passed_by(flick) and (not is_alone or gap.opposite().can_close()) {
    fail Refusal.not_at_ends
  }

  [Join { first: part_of(a, gap.from()), second: part_of(b, gap.to()) }]
}

// Where one line can't be laid over another, the ink goes on to it from the nearest end, wherever
// the flick was. It's then as long as both.
fn is_end_to_end(line: Curve, a: Curve, b: Curve) -> Bool {
  not a.is_dot() and not b.is_dot() and line.length() >= a.length() + b.length()
}

fn part_of(bundle: Bundle, end: Point) -> Part {
  Part { strokes: bundle.strokes.map(stroke => stroke.id), end }
}

fn are_side_by_side(a: Curve, b: Curve) -> Bool { lies_along(a, b) or lies_along(b, a) }

fn meet_in_a_tee(a: Curve, b: Curve) -> Bool { ends_on_side(a, b) or ends_on_side(b, a) }

fn ends_on_side(stem: Curve, bar: Curve) -> Bool {
  stem.ends().any(end => {
    foot = bar.foot(end)
    foot.distance < bar.wobble() and foot.room > 1.5 * bar.wobble()
  })
}
