// What becomes of a finish when a stroke, a split or a merge changes the line under it.
import ./course { longest_skip }
import ./curve { Curve }
import ./finish { End, Ending, Finish, reach_of, whole_of }
import ./geometry { distance }
import ./track { Span, hair }

// In pixels, how far a new stroke can run along a bare stretch and leave it bare.
const longest_overrun = 20.0

// In pixels. If a line's end was bare, and it grows by no more than this, the new end is bare too.
const speck = 8.0

// The finish of a line that's made from some earlier ones. Their bare stretches stay bare, but
// their tails go, since the ends may have moved.
pub fn inherited(line: Curve, earlier: [(Frozen<Curve>, Frozen<Finish>)]) -> Finish {
  var bare = List<Span>()
  for (source, finish) in earlier {
    var without_tails = finish.value
    for end in End.all { without_tails.drop_tail(end, source) }
    for span in without_tails.bare { bare.append(moved(span, source, line)) }
  }

  Finish { bare, first: ending_at(:first, line, earlier), last: ending_at(:last, line, earlier) }
}

// An end that was put back is still left alone, unless it has moved out of reach.
fn ending_at(end: End, line: Curve, earlier: [(Frozen<Curve>, Frozen<Finish>)]) -> Ending {
  is_left_alone = not line.is_closed
    and earlier.any(
      ((source, finish)) => End.all.any(
        was => finish.at(was).is_left_alone
          and distance(was.point_of(source), end.point_of(line)) <= reach_of(source)
      )
    )
  Ending { is_left_alone }
}

fn moved(span: Span, source: Curve, line: Curve) -> List<Span> {
  found = shadows(span, source, line)
  if not is_at_an_end(span, source) { return found }

  // A whisker is too short for any stroke to restore, so it mustn't be left as a hole in a line
  // that now goes on past it.
  is_whisker = span.length() <= reach_of(source)
  found.filter_map(each => {
    is_at_start = not line.is_closed and each.from <= speck * line.grain
    is_at_end = not line.is_closed and each.to >= line.length() - speck * line.grain
    if is_whisker and not (is_at_start or is_at_end) { return none }
    Span {
      from: if is_at_start { 0.0 } else { each.from },
      to: if is_at_end { line.length() } else { each.to },
    }
  })
}

fn is_at_an_end(span: Span, line: Curve) -> Bool {
  not line.is_closed and (span.from <= hair or span.to >= line.length() - hair)
}

// A line that's mended after each of many short strokes grows past its cut a speck at a time, until
// that's too long to count as a whisker, and is left as a hole. So this restores a bare end as soon
// as the line grows out of reach there. It allows a speck more for one that has been cut twice.
pub fn outgrown(finish: Finish, line: Curve, earlier: [(Frozen<Curve>, Frozen<Finish>)]) -> Finish {
  var bare = copy finish.bare
  for (source, was) in earlier {
    longest = reach_of(source) + speck * source.grain
    for span in was.bare.filter(each => is_at_an_end(each, source) and each.length() <= longest) {
      for now in moved(span, source, line) {
        has_grown = now.length() > max(span.length() + line.grain, reach_of(line))
        if is_at_an_end(now, line) and not has_grown { continue }
        bare.retain(each => each.within(now).length() < each.length() / 2.0)
      }
    }
  }

  Finish { ..finish, bare }
}

// Restores the bare stretches of a line that a stroke runs along.
pub fn drawn_over(finish: Finish, line: Curve, stroke: Curve) -> Finish {
  if finish.bare.is_empty() { return finish }
  runs = shadows(whole_of(stroke), stroke, line)
  laps = if line.is_closed { [-line.length(), 0.0, line.length()].list() } else { [0.0].list() }
  bare = finish.bare.filter(span => {
    overlaps = runs.flat_map(
      run => laps.map(lap => max(min(run.to + lap, span.to) - max(run.from + lap, span.from), 0.0))
    )
    overlaps.sum() <= longest_overrun * stroke.grain + hair
  })

  Finish { ..finish, bare }
}

// The stretches of a line that lie beside a span of another curve.
fn shadows(span: Span, source: Curve, line: Curve) -> List<Span> {
  if source.is_dot() or line.is_dot() { return [] }
  skip = longest_skip * source.wobble()
  var runs = List<List<F64>>(), last_place = -F64.infinity(), last_step = 0.0
  for place in span.places(source.step) {
    step = step_beside(place / source.step, source, line) else continue
    stride = line.steps_between(last_step, step)
    if place - last_place > skip or stride.abs() * line.step > skip {
      runs.push([step])
      last_step = step
    } else {
      last_step += stride
      runs[runs.size - 1].push(last_step)
    }

    last_place = place
  }

  runs
    .map(run => {
      steps = run.sorted_by(step => step)
      from = steps[0] * line.step
      Span { from, to: min(steps[steps.size - 1] * line.step, from + line.length()) }.on(line)
    })
    .filter(shadow => shadow.length() > hair)
}

// Where a line passes a position on another curve. Each has to be about the nearest to the other,
// since the line may have stopped short, or only pass by on the far side of a narrow shape.
fn step_beside(step: F64, source: Curve, line: Curve) -> F64? {
  i = step.floor().to_int_clamped()
  spot = source.point_at(i).mix(source.point_at(i + 1), step - step.floor())
  foot = line.foot(spot, heading: source.headings[source.index_of(i)])
  back = source.foot(foot.point, heading: foot.heading)
  is_mutual = source.steps_between(step, back.place).abs() * source.step <= source.wobble()
  if is_mutual { foot.place } else { none }
}
