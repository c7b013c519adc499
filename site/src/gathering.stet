// When two bundles become one by themselves. When the artist says so, that's merging.stet.
import ./bundle { Bundle, Status, covers, widest_wobble }
import ./fidelity { fit_of }
import ./meeting { meeting }
import ./spine { widest_bundle }

pub type Eagerness = Int where 0 <= it <= 10

pub const usual_eagerness: Eagerness = 5

// The loosest run that's gathered, in wobbles.
fn reach(eagerness: Eagerness) -> F64 { 0.2 + 0.14 * F64(eagerness) }

// How loosely two bundles run together, or none if they should stay apart.
pub fn attraction(a: Bundle, b: Bundle, eagerness: Eagerness) -> F64? {
  claim if result is not none { a.status != :lifted and b.status != :lifted }
  claim if result is not none { meeting(a.line, b.line) is :run(_) }

  if a.status == :lifted or b.status == :lifted { return none }

  // Two lines that the artist has shaped by hand are only ever joined by hand.
  if a.status == :pinned and b.status == :pinned { return none }
  :run(looseness) = meeting(a.line, b.line) else return none
  if looseness <= reach(eagerness) { looseness } else { none }
}

// A key that sorts the closest bundle first.
pub fn closeness_rank(a: Bundle, b: Bundle, eagerness: Eagerness) -> u64 {
  (attraction(a, b, eagerness) else F64.infinity()).ordered_bits()
}

// The two as one bundle, if they run together and one line can stand for them.
pub fn gathered(a: Bundle, b: Bundle, eagerness: Eagerness) -> Bundle? {
  claim if result is some(both) { identical(both.strokes, a.strokes + b.strokes) }
  claim if result is some(both) {
    (both.status == :pinned) == (a.status == :pinned or b.status == :pinned)
  }

  claim if result is some(both) { both.status != :lifted }
  claim if a.status == :pinned and b.status == :pinned { result is none }
  claim if result is some(both) { both.status == :gathered or is_inked_throughout(both) }

  _ = try attraction(a, b, eagerness)
  both = try a.united(b, if b.status == :pinned { Status.pinned } else { a.status })
  if both.status == :gathered { return both }
  if is_inked_throughout(both) and is_no_worse(both, a, b) { both } else { none }
}

// A line that the artist has shaped may bridge a gap, or run between tries that are far apart. A
// new stroke can leave it like that, but can't take it anywhere new, or away from an earlier
// stroke.
fn is_no_worse(both: Bundle, a: Bundle, b: Bundle) -> Bool {
  fit = both.fit()
  if fit == :faithful { return true }

  // A join across a few pixels may or may not be seen as a bridge, from one stroke to the next.
  is_at_a_join = fit == :bridged and not both.joins.is_empty()
  (is_at_a_join or Int(fit) <= max(Int(a.fit()), Int(b.fit())))
    and fit_of(both.line, [a.line, b.line], widest_wobble(both.strokes)) == :faithful
}

// Each merge is judged by the lines as they are, so without this, several could take the ink ever
// further from the first strokes.
pub fn is_inked_throughout(bundle: Bundle) -> Bool {
  covers(bundle.line, bundle.strokes, widest_bundle)
}
