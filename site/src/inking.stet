// The ink that a line has once it's finished, which may be in several pieces, or in none.
import ./curve { Curve }
import ./finish { Finish }
import ./track { Track, hair }

pub type Inking {
  pub readonly line: Frozen<Curve>,
  pub readonly finish: Finish,
  // The whole line, bare stretches and all.
  pub readonly route: Track,
  pub readonly pieces: List<Track>,
}

pub fn Inking.new(line: Frozen<Curve>, finish: Finish) -> Inking {
  route = Track.of(line)
  Inking { line, finish, pieces: finish.inked_spans(line).map(span => route.part(span)), route }
}

// Whether the ink stops at a place just as the pad left it, and hasn't been cut there.
pub fn Inking.is_untouched_end(self, place: F64) -> Bool {
  not @line.is_closed and (place.abs() <= hair or (place - @line.length()).abs() <= hair)
}
