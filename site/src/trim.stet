// What a flick of Trim means. It bares the stretches of ink that it crosses, and takes off the
// pieces that Neaten added. If it crosses no ink, it restores the bare stretches that it does.
import ./contact { contacts, distilled }
import ./curve { Curve }
import ./end { End }
import ./finish { Bare, Finish }
import ./inking { Inking }
import ./junction { junctions, squared_off, touching }
import ./sketch { Sketch, differs_only_in_finish }
import ./track { Span, Track, hair }

// In pixels, how near a flick has to come to a line to have crossed it.
const grazing = 0.5

// Part of one of the inked lines.
pub data Stretch { ink: Int, track: Track }

pub data Plan {
  finishes: List<Finish>,
  going: List<Stretch> = [],
  returning: List<Stretch> = [],
  // Whether the flick crosses a line that has no junction, which only Lift can take off.
  leaves_a_line: Bool = false,
}

pub type Outcome = done | missed | left_a_line

pub fn trim_along(edit sketch: Sketch, flick: Curve) -> Outcome {
  claim differs_only_in_finish(sketch, old sketch)
  claim result == :done or identical(sketch, old sketch)

  var inks = sketch.inkings()
  plan = planned_trim(inks, flick)
  if plan.going.is_empty() and plan.returning.is_empty() {
    return if plan.leaves_a_line { :left_a_line } else { :missed }
  }

  every_line = List.filled_by(inks.size, i => i)
  changed = every_line.filter(i => plan.finishes[i] != inks[i].finish)
  for i in changed { inks[i] = Inking(inks[i].line, plan.finishes[i]) }
  sketch.refinish(every_line.map(i => if changed.has(i) {
    squared_off(i, inks, every_line)
  } else {
    inks[i].finish
  }))

  :done
}

pub fn planned_trim(inks: [Inking], flick: Curve) -> Plan {
  var plan = Plan { finishes: inks.map(ink => ink.finish) }
  path = Track.through(flick.points)
  near = grazing * flick.grain
  for i in 0..inks.size { plan.take_off(inks, i, path, near) }
  if plan.going.is_empty() and not plan.leaves_a_line {
    for i, ink in inks { plan.restore(ink, i, path, near) }
  }

  plan
}

fn Plan.take_off(edit self, inks: [Inking], i: Int, path: Track, near: F64) {
  ink = inks[i]
  crossed = ink.pieces.map(
    piece => distilled(contacts(piece, path, near), ink.line.step).map(contact => contact.place)
  )
  @bare(inks, i, crossed.map(places => places.filter(place => ink.finish.tail_over(place) is none)))
  for end in End.all {
    if crossed.any(places => places.any(place => ink.finish.tail_over(place) == end)) {
      @remove_tail(ink, i, end)
    }
  }
}

// The places that are crossed are given for each piece.
fn Plan.bare(edit self, inks: [Inking], i: Int, crossed: [List<F64>]) {
  if crossed.all(places => places.is_empty()) { return }
  ink = inks[i]
  every_line = List.filled_by(inks.size, j => j)
  met = ink.pieces.map(
    piece => junctions(piece, i, inks, every_line, touching).map(contact => contact.place)
  )
  if ink.line.is_dot() or met.all(places => places.is_empty()) {
    @leaves_a_line = true
    return
  }

  for k, piece in ink.pieces {
    for place in crossed[k] {
      span = stretch_around(place, piece.span(), met[k], ink)
      if @finishes[i].bare.has(Bare.of(span, :trim)) { continue }
      @finishes[i].bare.push(Bare.of(span, :trim))
      @going.push(Stretch { ink: i, track: ink.route.part(span) })
    }
  }
}

fn Plan.remove_tail(edit self, ink: Inking, i: Int, end: End) {
  tail = ink.finish.at(end).tail else return
  @finishes[i].drop_tail(end, ink.line)
  @finishes[i].at(end).is_left_alone = true
  for piece in ink.pieces {
    outer = end.of(piece.span())
    if ink.finish.tail_over(outer) != end { continue }
    @going.push(Stretch {
      ink: i,
      track: piece.part(piece.span().within(end.span(tail.root, outer))),
    })
  }
}

// From the junction before a place to the one after it, or failing that, to the end of its piece.
fn stretch_around(place: F64, piece: Span, junctions_at: [F64], ink: Inking) -> Span {
  lap = ink.line.length()
  if ink.line.is_closed and ink.finish.bare.is_empty() {
    from =
      junctions_at.last_where(at => at <= place) else (junctions_at[junctions_at.size - 1] - lap)
    to = junctions_at.first_where(at => at > place) else (junctions_at[0] + lap)
    return Span { from, to }.on(ink.line)
  }

  inner = junctions_at.filter(at => piece.from + hair < at < piece.to - hair)
  before = inner.last_where(at => at <= place) else piece.from
  after = inner.first_where(at => at > place) else piece.to

  // What hardly pokes past a junction would be left as a speck.
  speck = touching * min(ink.line.grain, 1.0)
  from = if before - piece.from <= speck { piece.from } else { before }
  to = if piece.to - after <= speck { piece.to } else { after }
  Span { from, to }.on(ink.line)
}

fn Plan.restore(edit self, ink: Inking, i: Int, path: Track, near: F64) {
  for span in ink.finish.bare.map(each => each.span()) {
    track = ink.route.part(span)
    if contacts(track, path, near).is_empty() { continue }
    @finishes[i].bare.retain(other => other.span() != span)
    @returning.push(Stretch { ink: i, track })
    for end in End.all {
      is_at_end = (end.of(span) - ink.finish.limit(end, ink.line)).abs() <= hair
      if is_at_end and not ink.line.is_closed { @finishes[i].at(end).is_left_alone = true }
    }
  }

  // An end that was cut back, and later carried on, still has its whisker to restore.
  for end in End.all {
    whisker = ink.finish.whisker_under_tail(end, ink.line) else continue
    track = Track.of(ink.line).part(whisker)
    if contacts(track, path, near).is_empty() { continue }
    @remove_tail(ink, i, end)
    @finishes[i].bare.retain(other => other.span() != whisker)
    @returning.push(Stretch { ink: i, track })
  }
}
