// The ink that a line has once it's finished, which may be in several pieces, or in none.
import ./curve { Curve }
import ./end { End }
import ./finish { Finish, whole_of }
import ./geometry { Bounds, Point, path_length }
import ./track { Span, Track, hair }

pub type Inking {
  pub readonly line: Frozen<Curve>,
  pub readonly finish: Finish,
  // The whole line and its tails, bare stretches and all.
  pub readonly route: Track,
  pub readonly pieces: List<Track>,
  pub readonly bounds: Bounds,
}

pub fn Inking.new(line: Frozen<Curve>, finish: Finish) -> Inking {
  var route = Track.of(line)
  if finish.first.tail is some(tail) {
    rest = route.part(Span { ..route.span(), from: tail.root })
    route = leading_out(:first, tail.root, tail.points).followed_by(rest)
  }

  if finish.last.tail is some(tail) {
    rest = route.part(Span { ..route.span(), to: tail.root })
    route = rest.followed_by(leading_out(:last, tail.root, tail.points))
  }

  pieces = finish.inked_spans(line).map(span => route.part(span))
  Inking { line, finish, bounds: Bounds.around(route.points), route, pieces }
}

// A track through some points that lead from a place of a line toward one of its ends.
pub fn leading_out(end: End, from: F64, points: [Point]) -> Track {
  if end == :last { return Track.through(points, start: from) }
  Track.through(points.reversed(), start: from - path_length(points))
}

// How far it is along the line from one place to another, by the shorter way if it's a loop.
pub fn Inking.way_between(self, from: F64, to: F64) -> F64 {
  if @line.is_dot() { return 0.0 }
  (@line.steps_between(from / @line.step, to / @line.step) * @line.step).abs()
}

pub fn Inking.is_squared_at(self, place: F64) -> Bool {
  @finish.squared.any(each => @way_between(each, place) <= hair)
}

// Whether a piece stops at one end just as the pad left it, and hasn't been cut or carried on.
pub fn Inking.is_untouched(self, piece: Span, end: End) -> Bool {
  not @line.is_closed
    and @finish.at(end).tail is none
    and (end.of(piece) - end.of(whole_of(@line))).abs() <= hair
}
