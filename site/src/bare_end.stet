// When a bare stretch at the end of a line is inked again, because the line has grown there.
import ./curve { Curve }
import ./end { End }
import ./finish { Bare, is_at_an_end, reach_of, whole_of }
import ./geometry { Point }
import ./track { Span, hair }

// In pixels. If a line's end was bare, and it grows by no more than this, the new end is bare too.
const speck = 8.0

// Neaten cut it, or it was trimmed. A trimmed whisker is no longer than a reach, which is too short
// for any stroke to restore. A stub is up to a speck longer, as a whisker is once it's cut back.
pub type BareEnd = cut | whisker | stub | long

// It's none if the stretch isn't at an end of its line.
pub fn BareEnd.of(bare: Bare, line: Curve) -> BareEnd? {
  if not is_at_an_end(bare.span(), line) { return none }
  if bare.cause(line) == :neaten { return :cut }
  length = bare.span().length()
  if length <= reach_of(line) { return :whisker }
  if length <= reach_of(line) + speck * line.grain { :stub } else { :long }
}

// The line has gone on past the stretch by over a speck, or it has crept on by less and made the
// stretch longer than Neaten could cut, or it has done neither.
type Growth = past | out_of_reach | slight

pub type Fate = stays_bare | inked | inked_by_switch

// Short strokes can carry a line on a speck at a time, until a whisker is too long to count as one.
// Only Neaten as I draw catches that.
table fate_of(end: BareEnd, growth: Growth) -> Fate {
  _                 | :slight => :stays_bare
  :cut              | _       => :inked
  :whisker          | :past   => :inked
  :whisker or :stub | _       => :inked_by_switch
  :long             | _       => :stays_bare
}

// It saves working out where the others have gone.
pub fn BareEnd.may_be_inked_by_switch(self) -> Bool {
  Growth.all.any(growth => fate_of(self, growth) == :inked_by_switch)
}

// Where a bare end is on a new line, and what becomes of it there.
pub data Carried { span: Span, fate: Fate }

// The `shadow` is the stretch of the new line that lies beside where the end `was` on its source.
pub fn BareEnd.carried(self, was: Span, source: Curve, shadow: Span, line: Curve) -> Carried {
  (span, is_passed) = if self == :cut {
    to_same_end(was, source, shadow, line)
  } else {
    to_any_end(shadow, line)
  }

  is_out_of_reach = span.length() > max(was.length() + line.grain / 2.0, reach_of(line))
  growth: Growth = if is_passed { :past } else if is_out_of_reach { :out_of_reach } else { :slight }
  Carried { span, fate: fate_of(self, growth) }
}

// Each of these two takes a shadow out to an end of the line, and says if that's over a speck away.

// A cut only ever goes on to be a stretch at the same end.
fn to_same_end(cut: Span, source: Curve, shadow: Span, line: Curve) -> (Span, Bool) {
  if line.is_closed { return (shadow, true) }
  is_turned = heading_along(cut, source).dot(heading_along(shadow, line)) < 0.0
  end = if (cut.from <= hair) == is_turned { End.last } else { End.first }
  span = end.span(end.opposite().of(shadow), end.of(whole_of(line)))
  (span, span.length() - shadow.length() > speck * line.grain)
}

// What was trimmed may be left in the middle, so it only goes to an end that's within a speck.
fn to_any_end(shadow: Span, line: Curve) -> (Span, Bool) {
  is_at_start = not line.is_closed and shadow.from <= speck * line.grain
  is_at_end = not line.is_closed and shadow.to >= line.length() - speck * line.grain
  span = Span {
    from: if is_at_start { 0.0 } else { shadow.from },
    to: if is_at_end { line.length() } else { shadow.to },
  }

  (span, not (is_at_start or is_at_end))
}

fn heading_along(span: Span, line: Curve) -> Point {
  line.headings[line.index_of(((span.from + span.to) / 2.0 / line.step).round().to_int_clamped())]
}
