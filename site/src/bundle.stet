// A bundle is the strokes that were all meant as one line, and that line.
import json { Json }
import ./curve { Curve, most_wobble }
import ./fidelity { Fit, fit_of, passes_near, widest_miss }
import ./finish { Finish }
import ./inheritance { Source, drawn_over, inherited }
import ./join { Join, ink_joined }
import ./stroke { Stroke, clash, held_to, keeps_to }

// The pad gathered it, the artist split or merged it by hand, or the artist has lifted its ink.
pub type Status = gathered | pinned | lifted
pub Status is Json

pub type Strokes = List<Frozen<Stroke>>

// Bundles are only made here, so there's no way to get one that breaks these claims.
pub type Bundle {
  pub readonly strokes: Strokes,
  pub readonly joins: List<Join> = [],
  pub readonly line: Frozen<Curve>,
  pub readonly status: Status,
  pub readonly finish: Frozen<Finish> = Frozen.of(Finish {}),
}
  claim not @strokes.is_empty()
  // Strokes that cross or fork are never in one bundle.
  claim every a in @strokes {
    every b in @strokes { not clash(a, b) }
  }
  // The line is that of these strokes, and of where the artist joined them. Nothing else has any
  // effect on it.
  claim identical(@line, line_through(@strokes, @joins))
  claim @status != :gathered or @joins.is_empty()
  // The pad never gathers strokes into a line that leaves them, or that leaves one without ink.
  claim @status != :gathered or @strokes.size == 1 or is_faithful(@line, @strokes)
  // Ink is only added or bent within reach of an end of the line that the pad inked.
  claim @finish.is_within_reach(@line)
  // The ink of a lone stroke passes near all that was drawn, or is just what was drawn.
  claim @strokes.size > 1
    or keeps_to(@line, @strokes[0].trace)
    or identical(@line, Frozen.of(Curve.through(@strokes[0].trace, @strokes[0].gist.grain)))

pub fn Bundle.new(stroke: Frozen<Stroke>) -> Bundle {
  claim identical(result.strokes, [stroke]) and result.status == :gathered

  strokes: Strokes = [stroke]
  Bundle { line: line_through(strokes, []), strokes, status: :gathered }
}

// It's none if any of the strokes clash, or if they're gathered and their line isn't faithful.
pub fn Bundle.of(strokes: Strokes, joins: List<Join>, status: Status) -> Bundle? {
  require not strokes.is_empty()
  require status != :gathered or joins.is_empty()
  claim (result is not none) == can_share_a_line(strokes, status)
  claim if result is some(bundle) {
    identical(bundle.strokes, strokes)
      and identical(bundle.joins, joins)
      and bundle.status == status
  }

  if strokes.any(a => strokes.any(b => a.id < b.id and clash(a, b))) { return none }
  line = line_through(strokes, joins)
  if status == :gathered and strokes.size > 1 and not is_faithful(line, strokes) { return none }
  Bundle { line, strokes, joins, status }
}

pub spec fn can_share_a_line(strokes: Strokes, status: Status) -> Bool {
  has_no_clash(strokes)
    and (status != :gathered
      or strokes.size <= 1
      or is_faithful(line_through(strokes, []), strokes))
}

pub spec fn has_no_clash(strokes: [Frozen<Stroke>]) -> Bool {
  every a in strokes {
    every b in strokes { not clash(a, b) }
  }
}

pub proof fn no_clash_within(part: [Frozen<Stroke>], whole: [Frozen<Stroke>]) {
  require every stroke in part { whole.count_of(stroke) > 0 }
  require has_no_clash(whole)
  claim has_no_clash(part)

  prove every stroke in part {
    any other in whole { identical(other, stroke) }
  }
}

fn line_through(strokes: [Frozen<Stroke>], joins: [Join]) -> Frozen<Curve> {
  line = ink_joined(strokes, joins)
  Frozen.of(if strokes is [lone] { held_to(line, lone.trace, lone.gist.grain) } else { line })
}

// The fit is judged by each stroke's gist, so the line is also held against what was drawn.
fn is_faithful(line: Curve, strokes: [Frozen<Stroke>]) -> Bool {
  fit_to(line, strokes) == :faithful and covers(line, strokes, widest_miss)
}

// Whether a line passes within so many wobbles of all that was drawn. A wobble is never more than
// it could be on the screen that each stroke was drawn on.
pub fn covers(line: Curve, strokes: [Frozen<Stroke>], wobbles: F64) -> Bool {
  widest = widest_wobble(strokes)
  strokes.all(stroke => {
    passes_near(line, stroke.trace, wobbles * min(widest, most_wobble * stroke.gist.grain))
  })
}

fn fit_to(line: Curve, strokes: [Frozen<Stroke>]) -> Fit {
  fit_of(line, strokes.map(stroke => stroke.gist), widest_wobble(strokes))
}

pub fn widest_wobble(strokes: [Frozen<Stroke>]) -> F64 {
  strokes.map(stroke => stroke.gist.wobble()).max() else panic("A bundle is never empty.")
}

pub fn Bundle.fit(self) -> Fit { fit_to(@line, @strokes) }

// A bundle goes by the id of its earliest stroke.
pub fn Bundle.id(self) -> Int {
  @strokes.map(stroke => stroke.id).min() else panic("A bundle is never empty.")
}

pub fn Bundle.with_status(self, status: Status) -> Bundle {
  require status != :gathered
  claim identical(result, Bundle { ..self, status })

  Bundle { ..self, status }
}

// Whether it's still just as the pad gathered and inked it.
pub fn Bundle.is_untouched(self) -> Bool { @status == :gathered and @finish.is_plain() }

// It has none if it's lifted, or bare from end to end.
pub fn Bundle.has_ink(self) -> Bool {
  @status != :lifted and not @finish.inked_spans(@line).is_empty()
}

// It's none if the finish would put ink out of reach of the line's ends.
pub fn Bundle.with_finish(self, finish: Frozen<Finish>) -> Bundle? {
  claim (result is not none) == finish.is_within_reach(@line)
  claim if result is some(bundle) { identical(bundle, Bundle { ..self, finish }) }

  if finish.is_within_reach(@line) { Bundle { ..self, finish } } else { none }
}

// Restores the bare stretches that one of its strokes runs along.
pub fn Bundle.drawn_over(self, stroke: Stroke) -> Bundle {
  claim identical(result, Bundle { ..self, finish: result.finish })

  Bundle { ..self, finish: Frozen.of(drawn_over(@finish, @line, stroke.gist)) }
}

pub fn Bundle.as_source(self) -> Source { Source { line: @line, finish: @finish } }

pub fn Bundle.clashes_with(self, other: Bundle) -> Bool {
  @strokes.any(a => other.strokes.any(b => clash(a, b)))
}

// Both keep their joins, and may be given one to each other.
pub fn Bundle.united(self, other: Bundle, status: Status, added: [Join] = []) -> Bundle? {
  require status != :gathered
    or (@status == :gathered and other.status == :gathered and added.is_empty())
  spec all = @strokes + other.strokes
  claim (result is none)
    == (@clashes_with(other)
      or (status == :gathered and not is_faithful(line_through(all, []), all)))
  claim if result is some(both) {
    identical(both.strokes, @strokes + other.strokes)
      and identical(both.joins, @joins + other.joins + added)
      and both.status == status
  }

  if @clashes_with(other) { return none }
  strokes = @strokes + other.strokes
  joins = @joins + other.joins + added
  line = line_through(strokes, joins)
  if status == :gathered and not is_faithful(line, strokes) { return none }
  finish = Frozen.of(inherited(line, [@as_source(), other.as_source()]))
  Bundle { line, strokes, joins, status, finish }
}

// The strokes that stay, and those whose ids are `leaving`. It's none unless there are some of
// each.
pub fn Bundle.divided(self, leaving: [Int]) -> (Bundle, Bundle)? {
  claim (result is not none)
    == (@strokes.any(s => leaving.has(s.id)) and @strokes.any(s => not leaving.has(s.id)))
  claim if result is some((kept, left)) {
    is_permutation(kept.strokes + left.strokes, @strokes)
      and kept.strokes.all(s => not leaving.has(s.id))
      and left.strokes.all(s => leaving.has(s.id))
      and kept.status == :pinned
      and left.status == :pinned
  }

  kept = @strokes.filter(stroke => not leaving.has(stroke.id))
  left = @strokes.filter(stroke => leaving.has(stroke.id))
  if kept.is_empty() or left.is_empty() { return none }
  (@part(kept), @part(left))
}

fn Bundle.part(self, strokes: Strokes) -> Bundle {
  require not strokes.is_empty()
  proved require has_no_clash(strokes)

  ids = strokes.map(stroke => stroke.id)
  joins = @joins.filter_map(join => join.among(ids))
  line = line_through(strokes, joins)
  finish = Frozen.of(inherited(line, [@as_source()]))
  Bundle { line, strokes, joins, status: :pinned, finish }
}
