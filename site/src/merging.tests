// Which ends a flick of Merge joins.
import random
import ./bundle { Status }
import ./flick { lift_along, merge_along }
import ./geometry { Point, point, snapped }
import ./helpers/inks { ink_of, is_inked_at, look_like, sharpest_turn_in }
import ./helpers/ruler { gap_to, wobble_of }
import ./helpers/scenes { room }
import ./helpers/shapes { arc, curve, line, path, polar }
import ./helpers/sketches { groups, merge_across, reloaded, reopened, sketch_of, trim_across }
import ./join { Join, Part }
import ./neaten { neaten }
import ./sheet { Sheet }
import ./sketch { Sketch }

fn is_one_line(sketch: Sketch, shape: [Point], within: F64 = 0.5) -> Bool {
  sketch.bundles.size == 1 and look_like(ink_of(sketch, 0), [shape.list()], within: within)
}

test "a flick closes one opening of a room, and it stays so" {
  [left, right] = room() else panic("A room has two halves.")
  (from, to, y, shape) = each(
    (460.0, 520.0, 200.0, left.reversed() + right),
    (480.0, 520.0, 450.0, left + right.reversed()),
  )
  var sketch = sketch_of(room())
  expect merge_across(edit sketch, from, y, to, y) == :done and is_one_line(sketch, shape)
  sketch.draw(line(300.0, 250.0, 300.0, 400.0), 1.0)
  expect is_one_line(sketch, shape) and is_one_line(reloaded(sketch), shape)
  for eagerness in [0, 10] {
    sketch.regather(eagerness)
    expect is_one_line(sketch, shape)
  }
}

test "an opening that's too wide is refused, though the other could be closed" {
  var traces = room()
  (traces[0][0].x, traces[1][0].x) = (380.0, 620.0)
  var sketch = sketch_of(traces)
  expect merge_across(edit sketch, 380.0, 200.0, 620.0, 200.0) == :refused(:too_far)
  expect sketch == sketch_of(traces)
}

test "the next side of a spiral is joined to its end, and not to the side that it runs beside" {
  turn = path([(300.0, 200.0), (700.0, 200.0), (700.0, 500.0), (300.0, 500.0), (300.0, 285.0)])
  var sketch = sketch_of([turn, line(320.0, 260.0, 640.0, 260.0)])
  expect merge_across(edit sketch, 300.0, 285.0, 320.0, 260.0) == :done
  expect is_one_line(sketch, turn + line(320.0, 260.0, 640.0, 260.0), within: 4.0)
  expect [200.0, 260.0].all(y => is_inked_at(ink_of(sketch, 0), 500.0, y))
}

type Figure = oval | box | spiral

// It has a point at about every 4 pixels.
fn Figure.outline(self, edit dice: random.Rng) -> List<Point> {
  (width, height) = (90.0 + 120.0 * dice.float(), 90.0 + 120.0 * dice.float())
  match self {
    :oval => curve(List.filled_by(181, i => {
      at = polar(1.0, F64(2 * i)) - polar(0.0, 0.0)
      point(at.x * width, at.y * height)
    })).points
    :box => curve(path([
      (0.0, -height),
      (width, -height),
      (width, height),
      (-width, height),
      (-width, -height),
      (0.0, -height),
    ])).points
    :spiral =>
      curve(List.filled_by(271, i => polar(width + height * F64(i) / 450.0, F64(2 * i)))).points
  }
}

// Two parts of an outline, in order along it. There's a gap of up to 120 pixels between them, and
// unless it's a spiral, another such gap between their outer ends.
fn Figure.parts(self, edit dice: random.Rng) -> (List<Point>, List<Point>) {
  outline = @outline(edit dice).map(snapped)
  middle = if self == :spiral { outline.size * (4 + dice.below(5)) / 10 } else { outline.size / 2 }
  gaps = List.filled_by(4, _ => 1 + dice.below(14))
  (
    outline[gaps[0]..middle - gaps[1]].list(),
    outline[middle + gaps[2]..outline.size - gaps[3]].list(),
  )
}

fn either_way(trace: [Point], edit dice: random.Rng) -> List<Point> {
  if dice.chance(0.5) { trace.list() } else { trace.reversed() }
}

fn in_any_order(a: [Point], b: [Point], edit dice: random.Rng) -> Sketch {
  var traces = [either_way(a, edit dice), either_way(b, edit dice)]
  dice.shuffle(edit traces)
  sketch_of(traces)
}

// Smoothing can take 8 pixels off a bend, but it leaves the ends where they were drawn.
fn runs_along(sketch: Sketch, shape: [Point]) -> Bool {
  ends = ends_of(sketch.bundles[0].line)
  is_one_line(sketch, shape, within: 8.0)
    and [shape[0], shape[shape.size - 1]].all(end => ends.any(own => (own - end).length() <= 2.0))
}

fn joins_just_the_flicked_ends(figure: Figure, seed: u16) -> Bool {
  var dice = random.new(seed)
  (a, b) = figure.parts(edit dice)
  before = in_any_order(a, b, edit dice)
  var sketch = copy before
  (from, to) = (a[a.size - 1], b[0])
  outcome = merge_along(edit sketch, curve(either_way([from, to], edit dice)))
  if outcome != :done {
    is_too_far = (to - from).length() > 4.0 * max(wobble_of(a), wobble_of(b)) - 1.0
    return is_too_far and outcome == :refused(:too_far) and sketch == before
  }

  if not runs_along(sketch, a + b) { return false }
  for part in [a, b, a, b] {
    start = dice.below(part.size - 10)
    sketch.draw(
      either_way(part[start..=start + 9 + dice.below(part.size - start - 9)], edit dice),
      1.0,
    )
    if not runs_along(sketch, a + b) { return false }
  }

  reloaded(sketch).bundles.map(bundle => bundle.line) == [sketch.bundles[0].line]
}

test "a flick from end to end joins those ends and no others, for good, or is refused" (
  figure: Figure,
  seed: u16,
) {
  set_time_limit(120s)
  expect joins_just_the_flicked_ends(figure, seed)
}

test "a flick through two lines never closes an opening that it's nowhere near" (seed: u16) {
  set_time_limit(120s)
  var dice = random.new(seed)
  (a, b) = Figure.all[dice.below(2)].parts(edit dice)
  openings = [[a[a.size - 1], b[0]], [b[b.size - 1], a[0]]]

  // With only one opening that's narrow enough, there'd be no doubt which was meant.
  widest = 4.0 * max(wobble_of(a), wobble_of(b)) - 1.0
  if openings.any(ends => (ends[0] - ends[1]).length() > widest) { return }
  var sketch = in_any_order(a, b, edit dice)
  flick = [a[dice.below(a.size)], b[dice.below(b.size)]]
  _ = merge_along(edit sketch, curve(flick))
  for ends in openings {
    middle = ends[0].mix(ends[1], 0.5)
    is_closed = ink_of(sketch, 0).any(piece => gap_to(piece, middle) < 3.0)
    expect not is_closed or ends.all(end => gap_to(flick, end) <= 41.0)
  }
}

fn rails(gap: F64) -> List<List<Point>> {
  [line(300.0, 200.0, 700.0, 200.0), line(300.0, 200.0 + gap, 700.0, 200.0 + gap)]
}

test "a flick from end to end makes a U of two rails, and one through them makes one rail" {
  var sketch = sketch_of(rails(40.0))
  expect merge_across(edit sketch, 703.0, 198.0, 696.0, 243.0) == :done
  expect is_one_line(sketch, rails(40.0)[0] + rails(40.0)[1].reversed(), within: 1.0)

  sketch = sketch_of(rails(40.0))
  x = each(310.0, 500.0, 695.0)
  expect merge_across(edit sketch, x, 170.0, x, 270.0) == :done
  expect is_one_line(sketch, line(300.0, 226.0, 700.0, 226.0))
}

test "a flick through a room's walls is refused, since it could mean either opening" {
  var sketch = sketch_of(room())
  expect merge_across(edit sketch, 280.0, 320.0, 720.0, 320.0) == :refused(:not_at_ends)
  expect sketch == sketch_of(room())
}

test "a flick through two lines closes their only gap, unless it touches a third" {
  sides = [line(200.0, 300.0, 390.0, 300.0), line(400.0, 310.0, 400.0, 500.0)]
  var sketch = sketch_of(sides)
  expect merge_across(edit sketch, 270.0, 280.0, 420.0, 430.0) == :done
  sketch = sketch_of(sides + [line(400.0, 600.0, 700.0, 600.0)])
  expect merge_across(edit sketch, 270.0, 280.0, 620.0, 630.0) != :done
}

test "a line that a flick only crosses on its way from end to end is left out" {
  post = line(490.0, 170.0, 490.0, 350.0)
  var sketch = sketch_of([post] + room())
  expect merge_across(edit sketch, 455.0, 200.0, 525.0, 200.0) == :done
  expect groups(sketch) == [[0], [1, 2]] and look_like(ink_of(sketch, 0), [post])
  expect look_like(ink_of(sketch, 1), [room()[0].reversed() + room()[1]])
}

test "one flick along a row of dashes joins them all" {
  dashes = [3, 0, 4, 2, 1].map(i => line(F64(i) * 60.0, 0.0, F64(i) * 60.0 + 40.0, 0.0))
  var sketch = sketch_of(dashes)
  (from, to) = each((0.0, 280.0), (40.0, 240.0), (330.0, -50.0))
  expect merge_across(edit sketch, from, 3.0, to, -3.0) == :done
  expect is_one_line(sketch, line(0.0, 0.0, 280.0, 0.0))
}

test "ends that overlap are eased into each other, and the other two are left" {
  var sketch = sketch_of([arc(150.0, 86.0, 274.0), arc(166.0, 266.0, 454.0)])
  sketch.regather(0)
  expect merge_across(edit sketch, 400.0, 120.0, 400.0, 165.0) == :done
  ink = ink_of(sketch, 0)
  expect sketch.bundles.size == 1 and sharpest_turn_in(sketch.bundles[0].line) <= 15.0
  expect ink.size == 1 and gap_to(ink[0], point(400.0, 142.0)) <= 8.5
  expect is_inked_at(ink, 400.0, 450.0) and is_inked_at(ink, 400.0, 466.0)
}

test "a ring that was split is a ring again when its halves are joined" {
  var sketch = sketch_of([arc(100.0, 75.0, 285.0), arc(100.0, 255.0, 465.0)])
  expect sketch.split(0, [1]) and merge_across(edit sketch, 380.0, 200.0, 420.0, 200.0) == :done
  expect sketch.bundles[0].line.is_closed
    and is_one_line(sketch, arc(100.0, 0.0, 360.0), within: 3.0)
}

test "a stroke can close the other opening, and the join outlasts a split that takes that away" {
  var sketch = sketch_of(room())
  expect merge_across(edit sketch, 460.0, 200.0, 520.0, 200.0) == :done
  sketch.draw(line(420.0, 450.0, 580.0, 450.0), 1.0)
  expect sketch.bundles.size == 1 and sketch.bundles[0].line.is_closed
  expect sketch.split(0, [2]) and look_like(ink_of(sketch, 0), [room()[0].reversed() + room()[1]])
}

test "lines that are split at their join are as they were" {
  var sketch = sketch_of(room())
  expect merge_across(edit sketch, 460.0, 200.0, 520.0, 200.0) == :done and sketch.split(0, [1])
  expect sketch.bundles.map(each => (each.line, each.joins))
    == sketch_of(room()).bundles.map(each => (each.line, each.joins))
}

test "a line that was merged before joins were kept opens as it was" {
  var sheet = Sheet.of(sketch_of(room()), Moment.from_ms(0))
  for edit kept in sheet.strokes { (kept.bundle, kept.status) = (0, :pinned) }
  expect is_one_line(reopened(sheet), room()[0] + room()[1].reversed())
}

type Id = Int where -1 <= it <= 3
type Ids = List<Id> where it.size <= 3

test "a sheet whose joins are damaged opens with all its strokes" (
  sides: List<(Ids, Ids)>,
  status: Status,
) {
  var sheet = Sheet.of(sketch_of(room() + [[point(490.0, 200.0)]]), Moment.from_ms(0))
  for edit kept in sheet.strokes { (kept.bundle, kept.status) = (0, status) }
  sheet.strokes[0].joins = sides.map(((first, second)) => Join {
    first: Part { strokes: first.map(id => Int(id)), end: point(0.0, 0.0) },
    second: Part { strokes: second.map(id => Int(id)), end: point(900.0, 0.0) },
  })

  expect groups(reopened(sheet)).flat_map(ids => ids).sorted() == [0, 1, 2]
}

test "a flick through two lines that soon part doesn't join their ends instead" {
  traces = [line(0.0, 0.0, 400.0, 0.0), path([(120.0, 25.0), (240.0, 25.0), (240.0, 250.0)])]
  var sketch = sketch_of(traces)
  expect merge_across(edit sketch, 200.0, -20.0, 200.0, 45.0) == :refused(:not_at_ends)
  expect sketch == sketch_of(traces)
}

fn join_top(edit sketch: Sketch) {
  if merge_across(edit sketch, 460.0, 200.0, 520.0, 200.0) != :done { panic("It wasn't joined.") }
}

test "a wall that was trimmed stays bare when the room's top is joined, until Trim restores it" {
  var sketch = sketch_of(room() + [280.0, 380.0].map(y => line(250.0, y, 350.0, y)))
  expect trim_across(edit sketch, 280.0, 330.0, 320.0, 330.0) == :done
  join_top(edit sketch)
  if each(false, true) { sketch = reloaded(sketch) }
  expect sketch.inked().size == 3 and look_like(ink_of(sketch, 0), [
    path([(480.0, 450.0), (300.0, 450.0), (300.0, 380.0)]),
    path([(300.0, 280.0), (300.0, 200.0)]) + room()[1],
  ])
  expect trim_across(edit sketch, 280.0, 330.0, 320.0, 330.0) == :done
  expect look_like(ink_of(sketch, 0), [room()[0].reversed() + room()[1]])
}

test "joining a room's top leaves a narrow gap at its bottom, which Neaten then closes" {
  var traces = room()
  (traces[0][3].x, traces[1][3].x) = (494.0, 506.0)
  var sketch = sketch_of(traces)
  join_top(edit sketch)
  expect is_one_line(sketch, traces[0].reversed() + traces[1])
  expect neaten(edit sketch) == 2
  (traces[0][3].x, traces[1][3].x) = (500.0, 500.0)
  for neat in [sketch, reloaded(sketch)] {
    [ink] = ink_of(neat, 0) else panic("The room is one piece.")
    expect is_one_line(neat, traces[0].reversed() + traces[1])
    expect [ink[0], ink[ink.size - 1]].all(end => (end - point(500.0, 450.0)).length() <= 0.5)
  }
}

test "a joined line that's lifted, reloaded and inked again still has just its join" {
  var sketch = sketch_of(room())
  join_top(edit sketch)
  across_wall = curve(line(280.0, 330.0, 320.0, 330.0))
  expect lift_along(edit sketch, across_wall) and sketch.inked().is_empty()
  sketch = reloaded(sketch)
  expect sketch.inked().is_empty() and lift_along(edit sketch, across_wall)
  expect sketch.inked().size == 1 and is_one_line(sketch, room()[0].reversed() + room()[1])
}

test "a dot that's merged with a line carries the line on to it" {
  var sketch = sketch_of([line(200.0, 300.0, 500.0, 300.0), [point(530.0, 300.0)]])
  expect merge_across(edit sketch, 480.0, 300.0, 540.0, 300.0) == :done
  expect is_one_line(sketch, line(200.0, 300.0, 530.0, 300.0))
}

test "an arc that's merged with a ring draws that side of it out, and it's still a ring" {
  var sketch = sketch_of([arc(100.0, 90.0, 450.0), arc(130.0, 200.0, 340.0)])
  expect sketch.bundles.size == 2 and merge_across(edit sketch, 400.0, 150.0, 400.0, 220.0) == :done
  ring = sketch.bundles[0].line
  expect sketch.bundles.size == 1 and ring.is_closed
  expect ring.bounds.low.y.is_near(181.0, 1.0) and ring.bounds.high.y.is_near(399.0, 1.0)
}
