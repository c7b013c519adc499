// The ink that a line has once it's finished, which may be in several pieces, or in none.
import ./curve { Curve }
import ./finish { Finish }
import ./geometry { Bounds }
import ./track { Track, hair }

pub type Inking {
  pub readonly line: Frozen<Curve>,
  pub readonly finish: Finish,
  // The whole line, bare stretches and all.
  pub readonly route: Track,
  pub readonly pieces: List<Track>,
  pub readonly bounds: Bounds,
}

pub fn Inking.new(line: Frozen<Curve>, finish: Finish) -> Inking {
  route = Track.of(line)
  pieces = finish.inked_spans(line).map(span => route.part(span))
  Inking { line, finish, bounds: Bounds.around(route.points), route, pieces }
}

// How far it is along the line from one place to another, by the shorter way if it's a loop.
pub fn Inking.way_between(self, from: F64, to: F64) -> F64 {
  if @line.is_dot() { return 0.0 }
  (@line.steps_between(from / @line.step, to / @line.step) * @line.step).abs()
}

// Whether the ink stops at a place just as the pad left it, and hasn't been cut there.
pub fn Inking.is_untouched_end(self, place: F64) -> Bool {
  not @line.is_closed and (place.abs() <= hair or (place - @line.length()).abs() <= hair)
}
