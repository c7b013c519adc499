// Which ends a flick of Merge joins.
import random
import ./flick { Outcome, merge_along }
import ./geometry { Point, point, snapped }
import ./ruler { gap_to, wobble_of }
import ./scenes { ink_of, is_inked_at, look_like, room }
import ./shapes { curve, line, path, polar }
import ./sheet { Sheet, reopened }
import ./sketch { Sketch, sketch_of }

pub fn merge_across(edit sketch: Sketch, x1: F64, y1: F64, x2: F64, y2: F64) -> Outcome {
  merge_along(edit sketch, curve(line(x1, y1, x2, y2)))
}

fn reloaded(sketch: Sketch) -> Sketch { reopened(Sheet.of(sketch, Moment.from_ms(0))) }

fn is_one_line(sketch: Sketch, shape: [Point], within: F64 = 0.5) -> Bool {
  sketch.bundles.size == 1 and look_like(ink_of(sketch, 0), [shape.list()], within: within)
}

test "a flick closes one opening of a room, and it stays so" {
  [left, right] = room() else panic("A room has two halves.")
  (from, to, y, shape) = each(
    (460.0, 520.0, 200.0, left.reversed() + right),
    (480.0, 520.0, 450.0, left + right.reversed()),
  )
  var sketch = sketch_of(room())
  expect merge_across(edit sketch, from, y, to, y) == :done and is_one_line(sketch, shape)
  sketch.draw(line(300.0, 250.0, 300.0, 400.0), 1.0)
  expect is_one_line(sketch, shape) and is_one_line(reloaded(sketch), shape)
  for eagerness in [0, 10] {
    sketch.regather(eagerness)
    expect is_one_line(sketch, shape)
  }
}

test "an opening that's too wide is refused, though the other could be closed" {
  var traces = room()
  (traces[0][0].x, traces[1][0].x) = (380.0, 620.0)
  var sketch = sketch_of(traces)
  expect merge_across(edit sketch, 380.0, 200.0, 620.0, 200.0) == :refused(:too_far)
  expect sketch == sketch_of(traces)
}

test "the next side of a spiral is joined to its end, and not to the side that it runs beside" {
  turn = path([(300.0, 200.0), (700.0, 200.0), (700.0, 500.0), (300.0, 500.0), (300.0, 285.0)])
  var sketch = sketch_of([turn, line(320.0, 260.0, 640.0, 260.0)])
  expect merge_across(edit sketch, 300.0, 285.0, 320.0, 260.0) == :done
  expect is_one_line(sketch, turn + line(320.0, 260.0, 640.0, 260.0), within: 4.0)
  expect [200.0, 260.0].all(y => is_inked_at(ink_of(sketch, 0), 500.0, y))
}

type Figure = oval | box | spiral

// It has a point at about every 4 pixels.
fn Figure.outline(self, edit dice: random.Rng) -> List<Point> {
  (width, height) = (90.0 + 120.0 * dice.float(), 90.0 + 120.0 * dice.float())
  match self {
    :oval => curve(List.filled_by(181, i => {
      at = polar(1.0, F64(2 * i)) - polar(0.0, 0.0)
      point(at.x * width, at.y * height)
    })).points
    :box => curve(path([
      (0.0, -height),
      (width, -height),
      (width, height),
      (-width, height),
      (-width, -height),
      (0.0, -height),
    ])).points
    :spiral =>
      curve(List.filled_by(271, i => polar(width + height * F64(i) / 450.0, F64(2 * i)))).points
  }
}

// Two parts of an outline, in order along it. There's a gap of up to 120 pixels between them, and
// unless it's a spiral, another such gap between their outer ends.
fn Figure.parts(self, edit dice: random.Rng) -> (List<Point>, List<Point>) {
  outline = @outline(edit dice).map(snapped)
  middle = if self == :spiral { outline.size * (4 + dice.below(5)) / 10 } else { outline.size / 2 }
  gaps = List.filled_by(4, _ => 1 + dice.below(14))
  (
    outline[gaps[0]..middle - gaps[1]].list(),
    outline[middle + gaps[2]..outline.size - gaps[3]].list(),
  )
}

fn either_way(trace: [Point], edit dice: random.Rng) -> List<Point> {
  if dice.chance(0.5) { trace.list() } else { trace.reversed() }
}

fn in_any_order(a: [Point], b: [Point], edit dice: random.Rng) -> Sketch {
  var traces = [either_way(a, edit dice), either_way(b, edit dice)]
  dice.shuffle(edit traces)
  sketch_of(traces)
}

// Smoothing can take 8 pixels off a bend, but it leaves the ends where they were drawn.
fn runs_along(sketch: Sketch, shape: [Point]) -> Bool {
  ends = sketch.bundles[0].line.ends()
  is_one_line(sketch, shape, within: 8.0)
    and [shape[0], shape[shape.size - 1]].all(end => ends.any(own => (own - end).length() <= 2.0))
}

fn joins_just_the_flicked_ends(figure: Figure, seed: u16) -> Bool {
  var dice = random.new(seed)
  (a, b) = figure.parts(edit dice)
  before = in_any_order(a, b, edit dice)
  var sketch = copy before
  (from, to) = (a[a.size - 1], b[0])
  outcome = merge_along(edit sketch, curve(either_way([from, to], edit dice)))
  if outcome != :done {
    is_too_far = (to - from).length() > 4.0 * max(wobble_of(a), wobble_of(b)) - 1.0
    return is_too_far and outcome == :refused(:too_far) and sketch == before
  }

  if not runs_along(sketch, a + b) { return false }
  for part in [a, b, a, b] {
    start = dice.below(part.size - 10)
    sketch.draw(
      either_way(part[start..=start + 9 + dice.below(part.size - start - 9)], edit dice),
      1.0,
    )
    if not runs_along(sketch, a + b) { return false }
  }

  reloaded(sketch).bundles.map(bundle => bundle.line) == [sketch.bundles[0].line]
}

test "a flick from end to end joins those ends and no others, for good, or is refused" (
  figure: Figure,
  seed: u16,
) {
  set_time_limit(120s)
  expect joins_just_the_flicked_ends(figure, seed)
}

test "a flick through two lines never closes an opening that it's nowhere near" (seed: u16) {
  set_time_limit(120s)
  var dice = random.new(seed)
  (a, b) = Figure.all[dice.below(2)].parts(edit dice)
  openings = [[a[a.size - 1], b[0]], [b[b.size - 1], a[0]]]

  // With only one opening that's narrow enough, there'd be no doubt which was meant.
  widest = 4.0 * max(wobble_of(a), wobble_of(b)) - 1.0
  if openings.any(ends => (ends[0] - ends[1]).length() > widest) { return }
  var sketch = in_any_order(a, b, edit dice)
  flick = [a[dice.below(a.size)], b[dice.below(b.size)]]
  _ = merge_along(edit sketch, curve(flick))
  for ends in openings {
    middle = ends[0].mix(ends[1], 0.5)
    is_closed = ink_of(sketch, 0).any(piece => gap_to(piece, middle) < 3.0)
    expect not is_closed or ends.all(end => gap_to(flick, end) <= 41.0)
  }
}
