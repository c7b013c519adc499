// What becomes of a finish when a stroke, a split or a merge changes the line under it.
import ./bare_end { BareEnd, Carried }
import ./course { longest_skip }
import ./curve { Curve }
import ./end { End }
import ./finish { Bare, Ending, Finish, reach_of, whole_of }
import ./geometry { distance }
import ./track { Span, hair }

// In pixels, how far a new stroke can run along a bare stretch and leave it bare.
const longest_overrun = 20.0

// A line that a new one is made from, and its finish.
pub data Source { line: Frozen<Curve>, finish: Frozen<Finish> }

// The finish of a line that's made from some earlier ones. Their tails go, since the ends may have
// moved.
pub fn inherited(line: Curve, sources: [Source]) -> Finish {
  var bare = List<Bare>()
  for source in sources {
    var without_tails = source.finish.value
    for end in End.all { without_tails.drop_tail(end, source.line) }
    for each in without_tails.bare {
      cause = each.cause(source.line)
      bare.append(still_bare(each, source.line, line).map(span => Bare.of(span, cause)))
    }
  }

  Finish { bare, first: ending_at(:first, line, sources), last: ending_at(:last, line, sources) }
}

// In the middle of a line, only what was trimmed stays bare. At an end, bare_end.stet decides.
fn still_bare(bare: Bare, source: Curve, line: Curve) -> List<Span> {
  if BareEnd.of(bare, source) is some(end) {
    return carried(end, bare.span(), source, line)
      .filter(each => each.fate != :inked)
      .map(each => each.span)
  }

  if bare.cause(source) == :trim { shadows(bare.span(), source, line) } else { [] }
}

// Inks the ends that `inherited` leaves for Neaten as I draw. This is a step of its own so that
// gathering never knows of the switch, which is how draft.stet proves that a stroke makes the same
// bundles with it on or off.
pub fn inked_by_switch(finish: Finish, line: Curve, sources: [Source]) -> Finish {
  var bare = copy finish.bare
  for source in sources {
    for was in source.finish.bare {
      end = BareEnd.of(was, source.line) else continue
      if not end.may_be_inked_by_switch() { continue }
      for now in carried(end, was.span(), source.line, line) {
        if now.fate != :inked_by_switch { continue }
        bare.retain(each => each.span().within(now.span).length() < each.span().length() / 2.0)
      }
    }
  }

  Finish { ..finish, bare }
}

fn carried(end: BareEnd, span: Span, source: Curve, line: Curve) -> List<Carried> {
  shadows(span, source, line).map(shadow => end.carried(span, source, shadow, line))
}

// An end that was put back is still left alone, unless it has moved out of reach.
fn ending_at(end: End, line: Curve, sources: [Source]) -> Ending {
  is_left_alone = not line.is_closed
    and sources.any(
      source => End.all.any(
        was => source.finish.at(was).is_left_alone
          and distance(was.point_of(source.line), end.point_of(line)) <= reach_of(source.line)
      )
    )
  Ending { is_left_alone }
}

// Restores the bare stretches of a line that a stroke runs along.
pub fn drawn_over(finish: Finish, line: Curve, stroke: Curve) -> Finish {
  if finish.bare.is_empty() { return finish }
  runs = shadows(whole_of(stroke), stroke, line)
  laps = if line.is_closed { [-line.length(), 0.0, line.length()].list() } else { [0.0].list() }
  bare = finish.bare.filter(span => {
    overlaps = runs.flat_map(
      run => laps.map(lap => max(min(run.to + lap, span.to) - max(run.from + lap, span.from), 0.0))
    )
    overlaps.sum() <= longest_overrun * stroke.grain + hair
  })

  Finish { ..finish, bare }
}

// The stretches of a line that lie beside a span of another curve.
fn shadows(span: Span, source: Curve, line: Curve) -> List<Span> {
  if source.is_dot() or line.is_dot() { return [] }
  skip = longest_skip * source.wobble()
  var runs = List<List<F64>>(), last_place = -F64.infinity(), last_position = 0.0
  for place in span.places(source.step) {
    position = position_beside(place / source.step, source, line) else continue
    stride = line.steps_between(last_position, position)
    if place - last_place > skip or stride.abs() * line.step > skip {
      runs.push([position])
      last_position = position
    } else {
      last_position += stride
      runs[runs.size - 1].push(last_position)
    }

    last_place = place
  }

  runs
    .map(run => {
      positions = run.sorted_by(position => position)
      from = positions[0] * line.step
      to = min(positions[positions.size - 1] * line.step, from + line.length())
      Span { from, to }.on(line)
    })
    .filter(shadow => shadow.length() > hair)
}

// Where a line passes a position on another curve. Each has to be about the nearest to the other,
// since the line may have stopped short, or only pass by on the far side of a narrow shape.
fn position_beside(position: F64, source: Curve, line: Curve) -> F64? {
  i = position.floor().to_int_clamped()
  spot = source.point_at(i).mix(source.point_at(i + 1), position - position.floor())
  foot = line.foot(spot, heading: source.headings[source.index_of(i)])
  back = source.foot(foot.point, heading: foot.heading)
  is_mutual = source.steps_between(position, back.position).abs() * source.step <= source.wobble()
  if is_mutual { foot.position } else { none }
}
