// What becomes of a finish when a stroke, a split or a merge changes the line under it.
import ./course { longest_skip }
import ./curve { Curve }
import ./finish { Bare, End, Ending, Finish, is_at_an_end, reach_of, whole_of }
import ./geometry { Point, distance }
import ./track { Span, hair }

// In pixels, how far a new stroke can run along a bare stretch and leave it bare.
const longest_overrun = 20.0

// In pixels. If a line's end was bare, and it grows by no more than this, the new end is bare too.
const speck = 8.0

// The finish of a line that's made from some earlier ones. What was trimmed stays bare, and what
// Neaten cut does while it's still an end. Their tails go, since the ends may have moved.
pub fn inherited(line: Curve, earlier: [(Frozen<Curve>, Frozen<Finish>)]) -> Finish {
  var bare = List<Bare>()
  for (source, finish) in earlier {
    var without_tails = finish.value
    for end in End.all { without_tails.drop_tail(end, source) }
    for each in without_tails.bare {
      bare.append(
        if each.cause(source) == :neaten {
          still_cut(each.span(), source, line).map(span => Bare.of(span, :neaten))
        } else {
          moved(each.span(), source, line).map(span => Bare.of(span, :trim))
        }
      )
    }
  }

  Finish { bare, first: ending_at(:first, line, earlier), last: ending_at(:last, line, earlier) }
}

// An end that was put back is still left alone, unless it has moved out of reach.
fn ending_at(end: End, line: Curve, earlier: [(Frozen<Curve>, Frozen<Finish>)]) -> Ending {
  is_left_alone = not line.is_closed
    and earlier.any(
      ((source, finish)) => End.all.any(
        was => finish.at(was).is_left_alone
          and distance(was.point_of(source), end.point_of(line)) <= reach_of(source)
      )
    )
  Ending { is_left_alone }
}

// A cut only ever goes on to be a stretch at the same end. So it's dropped once the line has gone
// on past it, whether in one stroke or a speck at a time.
fn still_cut(cut: Span, source: Curve, line: Curve) -> List<Span> {
  if line.is_closed or not is_at_an_end(cut, source) { return [] }
  shadows(cut, source, line).filter_map(shadow => {
    is_turned = heading_along(cut, source).dot(heading_along(shadow, line)) < 0.0
    end = if (cut.from <= hair) == is_turned { End.last } else { End.first }
    now = end.span(end.opposite().of(shadow), end.of(whole_of(line)))
    has_gone_on =
      now.length() - shadow.length() > speck * line.grain or has_outgrown(now, cut, line)
    if has_gone_on { none } else { now }
  })
}

fn heading_along(span: Span, line: Curve) -> Point {
  line.headings[line.index_of(((span.from + span.to) / 2.0 / line.step).round().to_int_clamped())]
}

// Whether a bare end has been lengthened, to more than Neaten could cut.
fn has_outgrown(now: Span, was: Span, line: Curve) -> Bool {
  now.length() > max(was.length() + line.grain / 2.0, reach_of(line))
}

// Where a stretch that was trimmed is on a new line.
fn moved(span: Span, source: Curve, line: Curve) -> List<Span> {
  found = shadows(span, source, line)
  if not is_at_an_end(span, source) { return found }

  // A whisker is too short for any stroke to restore, so it mustn't be left as a hole in a line
  // that now goes on past it.
  is_whisker = span.length() <= reach_of(source)
  found.filter_map(each => {
    is_at_start = not line.is_closed and each.from <= speck * line.grain
    is_at_end = not line.is_closed and each.to >= line.length() - speck * line.grain
    if is_whisker and not (is_at_start or is_at_end) { return none }
    Span {
      from: if is_at_start { 0.0 } else { each.from },
      to: if is_at_end { line.length() } else { each.to },
    }
  })
}

// Short strokes can carry a line past a trimmed whisker a speck at a time, until that's too long to
// count as one. While strokes are mended, this restores it as soon as the line grows out of reach
// there. It allows a speck more for one that has been cut back since.
pub fn outgrown(finish: Finish, line: Curve, earlier: [(Frozen<Curve>, Frozen<Finish>)]) -> Finish {
  var bare = copy finish.bare
  for (source, was) in earlier {
    longest = reach_of(source) + speck * source.grain
    trimmed = was.bare.filter(each => each.cause(source) == :trim).map(each => each.span())
    for span in trimmed.filter(each => is_at_an_end(each, source) and each.length() <= longest) {
      for now in moved(span, source, line) {
        if is_at_an_end(now, line) and not has_outgrown(now, span, line) { continue }
        bare.retain(each => each.span().within(now).length() < each.span().length() / 2.0)
      }
    }
  }

  Finish { ..finish, bare }
}

// Restores the bare stretches of a line that a stroke runs along.
pub fn drawn_over(finish: Finish, line: Curve, stroke: Curve) -> Finish {
  if finish.bare.is_empty() { return finish }
  runs = shadows(whole_of(stroke), stroke, line)
  laps = if line.is_closed { [-line.length(), 0.0, line.length()].list() } else { [0.0].list() }
  bare = finish.bare.filter(span => {
    overlaps = runs.flat_map(
      run => laps.map(lap => max(min(run.to + lap, span.to) - max(run.from + lap, span.from), 0.0))
    )
    overlaps.sum() <= longest_overrun * stroke.grain + hair
  })

  Finish { ..finish, bare }
}

// The stretches of a line that lie beside a span of another curve.
fn shadows(span: Span, source: Curve, line: Curve) -> List<Span> {
  if source.is_dot() or line.is_dot() { return [] }
  skip = longest_skip * source.wobble()
  var runs = List<List<F64>>(), last_place = -F64.infinity(), last_step = 0.0
  for place in span.places(source.step) {
    step = step_beside(place / source.step, source, line) else continue
    stride = line.steps_between(last_step, step)
    if place - last_place > skip or stride.abs() * line.step > skip {
      runs.push([step])
      last_step = step
    } else {
      last_step += stride
      runs[runs.size - 1].push(last_step)
    }

    last_place = place
  }

  runs
    .map(run => {
      steps = run.sorted_by(step => step)
      from = steps[0] * line.step
      Span { from, to: min(steps[steps.size - 1] * line.step, from + line.length()) }.on(line)
    })
    .filter(shadow => shadow.length() > hair)
}

// Where a line passes a position on another curve. Each has to be about the nearest to the other,
// since the line may have stopped short, or only pass by on the far side of a narrow shape.
fn step_beside(step: F64, source: Curve, line: Curve) -> F64? {
  i = step.floor().to_int_clamped()
  spot = source.point_at(i).mix(source.point_at(i + 1), step - step.floor())
  foot = line.foot(spot, heading: source.headings[source.index_of(i)])
  back = source.foot(foot.point, heading: foot.heading)
  is_mutual = source.steps_between(step, back.place).abs() * source.step <= source.wobble()
  if is_mutual { foot.place } else { none }
}
