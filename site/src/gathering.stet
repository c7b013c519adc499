// When the pad takes two bundles to be one line, without being told.
import ./bundle { Bundle, Status }
import ./meeting { meeting }

pub type Eagerness = Int where 0 <= it <= 10

pub const usual_eagerness: Eagerness = 5

// The loosest run that's gathered, in wobbles.
fn reach(eagerness: Eagerness) -> F64 { 0.2 + 0.14 * F64(eagerness) }

// How loosely two bundles run together, or none if they should stay apart.
pub fn attraction(a: Bundle, b: Bundle, eagerness: Eagerness) -> F64? {
  :run(looseness) = meeting(a.line, b.line) else return none
  if looseness <= reach(eagerness) { looseness } else { none }
}

// A key that sorts the closest bundle first.
pub fn closeness_rank(a: Bundle, b: Bundle, eagerness: Eagerness) -> u64 {
  (attraction(a, b, eagerness) else F64.infinity()).ordered_bits()
}

// The two as one bundle, if they run together and none of their strokes clash.
pub fn gathered(a: Bundle, b: Bundle, eagerness: Eagerness) -> Bundle? {
  claim if result is some(both) { identical(both.strokes, a.strokes + b.strokes) }

  _ = try attraction(a, b, eagerness)
  a.united(b, if b.status == :pinned { Status.pinned } else { a.status })
}
