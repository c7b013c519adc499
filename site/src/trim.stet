// What a flick of Trim means. It bares the stretches of ink that it crosses, or if it crosses none,
// restores the bare ones that it does.
import ./contact { contacts, distilled }
import ./curve { Curve }
import ./finish { Finish }
import ./inking { Inking }
import ./junction { junctions }
import ./sketch { Sketch, differs_only_in_finish }
import ./track { Span, Track, hair }

// In pixels, how near the middles of two lines have to come to touch. At the usual weight, that's
// about where their ink overlaps.
const touching = 2.0

// In pixels, how near a flick has to come to a line to have crossed it.
const grazing = 0.5

// Part of one of the inked lines.
pub data Stretch { ink: Int, track: Track }

pub data Plan {
  finishes: List<Finish>,
  going: List<Stretch> = [],
  returning: List<Stretch> = [],
  // Whether the flick crosses a line that has no junction, which only Lift can take off.
  leaves_a_line: Bool = false,
}

pub type Outcome = done | missed | left_a_line

pub fn trim_along(edit sketch: Sketch, flick: Curve) -> Outcome {
  claim differs_only_in_finish(sketch, old sketch)
  claim result == :done or identical(sketch, old sketch)

  plan = planned_trim(sketch.inkings(), flick)
  if plan.going.is_empty() and plan.returning.is_empty() {
    return if plan.leaves_a_line { :left_a_line } else { :missed }
  }

  sketch.refinish(plan.finishes)
  :done
}

pub fn planned_trim(inks: [Inking], flick: Curve) -> Plan {
  var plan = Plan { finishes: inks.map(ink => ink.finish) }
  path = Track.through(flick.points)
  near = grazing * flick.grain
  for i in 0..inks.size { plan.bare(inks, i, path, near) }
  if plan.going.is_empty() and not plan.leaves_a_line {
    for i, ink in inks { plan.restore(ink, i, path, near) }
  }

  plan
}

fn Plan.bare(edit self, inks: [Inking], i: Int, path: Track, near: F64) {
  ink = inks[i]
  crossed = ink.pieces.map(piece => distilled(contacts(piece, path, near), ink.line.step))
  if crossed.all(each => each.is_empty()) { return }
  met = ink.pieces.map(piece => junctions(piece, i, inks, touching).map(contact => contact.place))
  if ink.line.is_dot() or met.all(places => places.is_empty()) {
    @leaves_a_line = true
    return
  }

  for k, piece in ink.pieces {
    for crossing in crossed[k] {
      span = stretch_around(crossing.place, piece.span(), met[k], ink)
      if @finishes[i].bare.has(span) { continue }
      @finishes[i].bare.push(span)
      @going.push(Stretch { ink: i, track: ink.route.part(span) })
    }
  }
}

// From the junction before a place to the one after it, or failing that, to the end of its piece.
fn stretch_around(place: F64, piece: Span, junctions_at: [F64], ink: Inking) -> Span {
  lap = ink.line.length()
  if ink.line.is_closed and ink.finish.bare.is_empty() {
    from =
      junctions_at.last_where(at => at <= place) else (junctions_at[junctions_at.size - 1] - lap)
    to = junctions_at.first_where(at => at > place) else (junctions_at[0] + lap)
    return Span { from, to }.on(ink.line)
  }

  inner = junctions_at.filter(at => piece.from + hair < at < piece.to - hair)
  before = inner.last_where(at => at <= place) else piece.from
  after = inner.first_where(at => at > place) else piece.to

  // What hardly pokes past a junction would be left as a speck.
  speck = touching * min(ink.line.grain, 1.0)
  from = if before - piece.from <= speck { piece.from } else { before }
  to = if piece.to - after <= speck { piece.to } else { after }
  Span { from, to }.on(ink.line)
}

fn Plan.restore(edit self, ink: Inking, i: Int, path: Track, near: F64) {
  for span in ink.finish.bare {
    track = ink.route.part(span)
    if contacts(track, path, near).is_empty() { continue }
    @finishes[i].bare.retain(other => other != span)
    @returning.push(Stretch { ink: i, track })
  }
}
