// The two ends of a line. This is the one way to get at either.
import ./curve { Curve }
import ./geometry { Point }
import ./track { Span }

// Places grow toward a line's last end.
pub table End | outward: F64 {
  first       | -1.0
  last        | 1.0
}

pub fn End.opposite(self) -> End {
  if self == :first { :last } else { :first }
}

pub fn End.of(self, span: Span) -> F64 {
  if self == :first { span.from } else { span.to }
}

// The span between a place and one that's further toward this end.
pub fn End.span(self, inner: F64, outer: F64) -> Span {
  if self == :first { Span { from: outer, to: inner } } else { Span { from: inner, to: outer } }
}

pub fn End.index_in(self, line: Curve) -> Int {
  if self == :first { 0 } else { line.steps() }
}

pub fn End.point_of(self, line: Curve) -> Point { line.points[@index_in(line)] }

// Which way the line runs there, which is away from its first end and toward its last.
pub fn End.heading_of(self, line: Curve) -> Point { line.headings[@index_in(line)] }

// A loop has none.
pub fn ends_of(line: Curve) -> List<Point> {
  if line.is_closed { [] } else { [End.first.point_of(line), End.last.point_of(line)] }
}
