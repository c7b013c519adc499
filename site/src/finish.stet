// What Trim and Neaten have done to a line. The line itself stays as the pad inked it.
import json { Json }
import ./curve { Curve }
import ./end { End }
import ./geometry { Point, distance, path_length }
import ./track { Span, hair }

// A piece that Neaten added. It leaves the line at `root`, and takes the place of all that's
// beyond, so its own places go on from there. Without it, the ink would stop at `stop`.
pub data Tail { root: F64, stop: F64, points: List<Point> } where points.size >= 2

// Neaten leaves an end alone once a flick has put it back.
pub data Ending { tail: Tail? = none, is_left_alone: Bool = false }

// What bared a stretch. Sheets from before this was kept don't say.
pub type Cause = trim | neaten

pub data Bare { from: F64, to: F64, by: Cause? = none }

pub fn Bare.of(span: Span, by: Cause?) -> Bare { Bare { from: span.from, to: span.to, by } }

pub fn Bare.span(self) -> Span { Span { from: @from, to: @to } }

// If it isn't known, it's taken to be Neaten wherever that could have done it.
pub fn Bare.cause(self, line: Curve) -> Cause {
  if @by is some(cause) { return cause }
  if is_at_an_end(@span(), line) and @span().length() <= reach_of(line) { :neaten } else { :trim }
}

pub fn is_at_an_end(span: Span, line: Curve) -> Bool {
  not line.is_closed and (span.from <= hair or span.to >= line.length() - hair)
}

pub data Finish {
  // Stretches that touch are kept apart, so that a flick can restore one and leave the other. On a
  // loop, one that passes the start ends at a place beyond the loop's length.
  bare: List<Bare> = [],
  first: Ending = Ending {},
  last: Ending = Ending {},
  // The places where the ink was made to stop on the side of a line. A brush's round end could poke
  // through a thinner one, so it's squared off there.
  squared: List<F64> = [],
}

pub Cause is Json
pub Bare is Json
pub Tail is Json
pub Ending is Json
pub Finish is Json

pub fn Finish.at(self, end: End) -> edit Ending {
  if end == :first { @first } else { @last }
}

// Whether the ink is just the line that the pad inked.
pub fn Finish.is_whole(self) -> Bool {
  @bare.is_empty() and @first.tail is none and @last.tail is none
}

pub fn Finish.is_plain(self) -> Bool { self == Finish {} }

// In pixels.
const longest_reach = 20.0

// How far Neaten can move an end of a line. There's a little to spare, for rounding.
pub fn reach_of(line: Curve) -> F64 {
  min(longest_reach * line.grain, line.length() / 4.0) + 10.0 * hair
}

pub fn whole_of(line: Curve) -> Span { Span { from: 0.0, to: line.length() } }

// Whether all that's been added to a line, or bent, is within reach of the end that the pad gave
// it.
pub fn Finish.is_within_reach(self, line: Curve) -> Bool {
  (@first.tail is not some(tail) or tail.is_within_reach(:first, line))
    and (@last.tail is not some(tail) or tail.is_within_reach(:last, line))
}

pub fn Tail.is_within_reach(self, end: End, line: Curve) -> Bool {
  not line.is_closed
    and (@root - end.of(whole_of(line))).abs() <= reach_of(line)
    and @points.all(point => distance(point, end.point_of(line)) <= reach_of(line))
}

// The place where a line ends, with its tail if it has one.
pub fn Finish.limit(self, end: End, line: Curve) -> F64 {
  tail = @at(end).tail else return end.of(whole_of(line))
  tail.root + end.outward * path_length(tail.points)
}

// The stretches of a line that have ink, in order.
pub fn Finish.inked_spans(self, line: Curve) -> List<Span> {
  whole = Span { from: @limit(:first, line), to: @limit(:last, line) }
  bare = @bare.map(each => each.span())
  if line.is_closed { left_of_loop(whole, bare) } else { left_of(whole, bare) }
}

// The end whose tail a place is on.
pub fn Finish.tail_over(self, place: F64) -> End? {
  End.all.first_where(
    end => @at(end).tail is some(tail) and (place - tail.root) * end.outward > hair
  )
}

// What was bare at an end before its tail was added.
pub fn Finish.whisker_under_tail(self, end: End, line: Curve) -> Span? {
  whisker = end.span((try @at(end).tail).stop, end.of(whole_of(line)))
  if whisker.length() > hair { whisker } else { none }
}

// Takes off a tail, which leaves the end as it was without it.
pub fn Finish.drop_tail(edit self, end: End, line: Curve) {
  whisker = @whisker_under_tail(end, line)
  tail = @at(end).tail.take() else return
  @bare = @bare.filter_map(each => {
    if (end.of(each.span()) - tail.root) * end.outward <= hair { return each }

    // If the tail was bare where it leaves the line, so is what it took the place of.
    inner = end.opposite().of(each.span())
    if (inner - tail.root) * end.outward >= 0.0 { return none }
    Bare.of(end.span(inner, tail.stop), each.by)
  })

  if whisker is some(span) { @bare.push(Bare.of(span, :neaten)) }
}

// The parts of a span that none of the bare ones covers, in order.
fn left_of(whole: Span, bare: [Span]) -> List<Span> {
  if bare.is_empty() { return [whole] }
  var left = List<Span>(), from = whole.from
  for span in bare.sorted_by(each => each.from) {
    left.push(Span { from, to: min(span.from, whole.to) })
    from = max(from, span.to)
  }

  left.push(Span { from, to: whole.to })
  left.filter(span => span.length() > hair)
}

// A loop is taken to start where its first bare stretch does, so that no piece is cut in two.
fn left_of_loop(lap: Span, bare: [Span]) -> List<Span> {
  start = bare.map(span => span.from).min() else return [lap]
  lap_before = bare.map(span => Span { from: span.from - lap.to, to: span.to - lap.to })
  left_of(Span { from: start, to: start + lap.to }, lap_before + bare)
}
