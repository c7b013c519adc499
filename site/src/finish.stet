// What Trim and Neaten have done to a line. The line itself stays as the pad inked it.
import json { Json }
import ./curve { Curve }
import ./track { Span, hair }

// Bare stretches that touch are kept apart, so that a flick can restore one and leave the other.
// On a loop, one that passes the start ends at a place beyond the loop's length.
pub data Finish { bare: List<Span> = [] }
pub Finish is Json

pub fn Finish.is_plain(self) -> Bool { self == Finish {} }

// In pixels.
const longest_reach = 20.0

// How far Neaten can move an end of a line. There's a little to spare, for rounding.
pub fn reach_of(line: Curve) -> F64 {
  min(longest_reach * line.grain, line.length() / 4.0) + 10.0 * hair
}

// The stretches of a line that have ink, in order.
pub fn Finish.inked_spans(self, line: Curve) -> List<Span> {
  whole = Span { from: 0.0, to: line.length() }
  if line.is_closed { left_of_loop(whole, @bare) } else { left_of(whole, @bare) }
}

// The parts of a span that none of the bare ones covers, in order.
fn left_of(whole: Span, bare: [Span]) -> List<Span> {
  if bare.is_empty() { return [whole] }
  var left = List<Span>(), from = whole.from
  for span in bare.sorted_by(each => each.from) {
    left.push(Span { from, to: min(span.from, whole.to) })
    from = max(from, span.to)
  }

  left.push(Span { from, to: whole.to })
  left.filter(span => span.length() > hair)
}

// A loop is taken to start where its first bare stretch does, so that no piece is cut in two.
fn left_of_loop(lap: Span, bare: [Span]) -> List<Span> {
  start = bare.map(span => span.from).min() else return [lap]
  lap_before = bare.map(span => Span { from: span.from - lap.to, to: span.to - lap.to })
  left_of(Span { from: start, to: start + lap.to }, lap_before + bare)
}
