// Shapes that come back near themselves. The ink has to follow the strokes round them.
import random
import ./curve { Curve }
import ./end { ends_of }
import ./flick { split_along }
import ./gathering { Eagerness }
import ./geometry { Point, distance, point }
import ./helpers/inks { only_line }
import ./helpers/scenes { finger }
import ./helpers/shapes { fingertip, furthest, line, miss, path, polar, sweep }
import ./helpers/sketches { merge_first_two, sketch_of }
import ./sketch { Filed, Sketch }

fn oval(length: F64, width: F64, from: Int, to: Int) -> List<Point> {
  sweep(
    from,
    to,
    t => point(
      400.0 + length / 2.0 * t.to_radians().cos(),
      300.0 + width / 2.0 * t.to_radians().sin(),
    ),
  )
}

fn coil(pitch: F64, to: Int) -> List<Point> {
  sweep(0, to, t => polar(20.0 + pitch * t / 360.0, t))
}

fn rim() -> List<List<Point>> {
  [45, 135, 225, 315].map(from => oval(300.0, 50.0, from, from + 150))
}

fn spiral() -> List<List<Point>> { [coil(60.0, 900), coil(60.0, 720)] }

// How far the furthest point of some curves is from all of the others.
fn furthest_from(these: [Curve], others: [Curve]) -> F64 {
  gaps = these
    .flat_map(each => each.points)
    .map(at => others.map(other => other.foot(at).distance).min() else F64.infinity())
  gaps.max() else 0.0
}

fn inks(sketch: Sketch) -> List<Curve> {
  sketch.inked().map(bundle => Curve.through(bundle.line.points, 1.0))
}

fn strokes_of(sketch: Sketch) -> List<Curve> {
  sketch.strokes.map(stroke => Curve.through(stroke.trace, 1.0))
}

// How far the ink gets from every stroke, or a stroke from all the ink.
fn error(sketch: Sketch) -> F64 {
  strokes = strokes_of(sketch)
  max(furthest_from(inks(sketch), strokes), furthest_from(strokes, inks(sketch)))
}

fn runs_between(inked: Curve, from: Point, to: Point) -> Bool {
  [from, to].all(end => ends_of(inked).any(other => distance(end, other) < 2.0))
}

test "a cup's rim is one closed line" {
  sketch = sketch_of(rim())
  expect error(sketch) <= 8.0
  expect only_line(sketch).is_closed
}

test "a finger is one line, up one side and down the other" {
  sketch = sketch_of(finger())
  expect error(sketch) <= 8.0
  expect runs_between(only_line(sketch), point(300.0, 400.0), point(330.0, 400.0))
  expect only_line(sketch).length().is_near(447.0, 5.0)
}

test "a spiral is one line of two and a half turns, which never touches itself" {
  sketch = sketch_of(spiral())
  inked = only_line(sketch)
  expect error(sketch) <= 8.0
  expect runs_between(inked, point(420.0, 300.0), point(230.0, 300.0))
  expect inked.length().is_near(Curve.through(coil(60.0, 900), 1.0).length(), 15.0)
  for i, at in inked.points {
    expect inked.points[..max(i - 20, 0)].all(earlier => distance(at, earlier) > 30.0)
  }
}

type Nudge = Int where -2 <= it <= 2
data Manner { turn: u8, is_backward: Bool, x: Nudge, y: Nudge }

fn redrawn(traces: [List<Point>], manners: [Manner]) -> Sketch {
  order = List.filled_by(traces.size, i => i).sorted_by(i => manners[i].turn)
  sketch_of(order.map(i => {
    moved = traces[i].map(at => at + point(F64(manners[i].x), F64(manners[i].y)))
    if manners[i].is_backward { moved.reversed() } else { moved }
  }))
}

test "the order and direction of a narrow shape's strokes don't matter" (manners: [Manner; 4]) {
  for traces in [rim(), finger(), spiral()] { expect error(redrawn(traces, manners)) <= 10.0 }
}

test "the tips of a rim aren't smoothed away" {
  manners = [
    Manner { turn: 2, is_backward: false, x: -2, y: 0 },
    Manner { turn: 3, is_backward: true, x: 2, y: -2 },
    Manner { turn: 0, is_backward: false, x: 2, y: 2 },
    Manner { turn: 1, is_backward: true, x: -2, y: -2 },
  ]
  expect error(redrawn(rim(), manners)) <= 10.0
}

test "the slider doesn't make the ink jump" {
  var sketch = sketch_of(each(rim(), finger(), spiral()))
  sketch.regather(0)
  expect error(sketch) <= 10.0
  sketch.regather(10)
  expect error(sketch) <= 10.0
}

test "two tries that are 14 apart still combine" {
  inked = only_line(sketch_of([line(300.0, 300.0, 700.0, 300.0), line(300.0, 314.0, 700.0, 314.0)]))
  expect miss(inked, 300.0, 309.0) < 0.1 and miss(inked, 700.0, 309.0) < 0.1
}

test "tries that are made in one stroke combine" {
  scrub = sketch_of([path([(300.0, 300.0), (500.0, 302.0), (300.0, 304.0), (500.0, 306.0)])])
  expect only_line(scrub).length().is_near(200.0, 6.0)
  ring = only_line(sketch_of([sweep(0, 1080, t => polar(100.0 + t / 120.0, t))]))
  expect ring.is_closed and 628.0 < ring.length() < 685.0
}

type Kind = oval | finger | spiral | snake
type Width = Int where 36 <= it <= 60
data Shape { kind: Kind, width: Width, seed: u16 }

fn Shape.outline(self) -> List<Point> {
  width = F64(@width)
  match @kind {
    :oval => oval(240.0, width, 0, 420)
    :finger => fingertip(width, 450.0)
    :spiral => coil(width, 900)
    :snake =>
      fingertip(width, 400.0) + fingertip(width, 200.0).map(at => point(at.x + width, 600.0 - at.y))
  }
}

// Goes once or twice along the outline, in overlapping arcs of 100 to 300 that weave by up to 3.
// They're drawn in any order, and in either direction.
fn Shape.arcs(self) -> List<List<Point>> {
  aim = Curve.through(@outline(), 1.0)
  var dice = random.new(@seed), arcs = List<List<Point>>()
  for _ in 0..=dice.below(2) {
    var end = 0
    while end < aim.steps() {
      start = (end - 10 - dice.below(10)).clamp(0, aim.steps() - 25)
      end = min(start + 25 + dice.below(50), aim.steps())
      (phase, pace) = (6.3 * dice.float(), 0.1 * dice.float())
      arc = List.filled_by(
        end - start + 1,
        i => aim.points[start + i]
          + aim.headings[start + i].perpendicular() * (3.0 * (phase + pace * F64(i)).sin()),
      )
      arcs.push(if dice.chance(0.5) { arc } else { arc.reversed() })
    }
  }

  dice.shuffle(edit arcs)
  arcs
}

// Ink that hopped between sides that are 36 apart would be at least 12 from both.
test "the ink keeps to a narrow shape after every stroke" (shape: Shape, eagerness: Eagerness) {
  set_time_limit(120s)
  var sketch = Sketch(eagerness: eagerness)
  for arc in shape.arcs() {
    sketch.draw(arc, 1.0)
    expect error(sketch) < 12.0
  }
}

test "exact strokes make one finger, however long it is and whichever comes first" {
  (first, base) = (each(0..3), each(400.0, 700.0))
  traces = [
    line(300.0, base, 300.0, 220.0),
    line(322.0, base, 322.0, 220.0),
    fingertip(22.0, 300.0),
  ]
  inked = only_line(sketch_of(traces[first..] + traces[..first]))
  expect runs_between(inked, point(300.0, base), point(322.0, base))
}

type Side = Int where 60 <= it <= 900

// README.md gives this width as the narrowest that stays open.
test "sides that are over 1.6 wobbles apart stay apart" (
  side: Side,
  eagerness: Eagerness,
  turn: u8,
) {
  length = F64(side) + 80.0
  width = 1.6 * min(2.0 + 0.9 * length.sqrt(), 28.0) + 1.0
  traces = [
    line(300.0, 210.0, 300.0, 210.0 + length),
    line(300.0 + width, 210.0, 300.0 + width, 210.0 + F64(side)),
    fingertip(width, 240.0),
  ]
  first = Int(turn) % 3
  expect error(sketch_of(traces[first..] + traces[..first], eagerness: eagerness)) < 4.0
}

type Spacing = Int where 2 <= it <= 30

// Each stroke is near the last, so a line that only looked at the newest would leave the first.
test "hatching doesn't drag the ink off the first strokes" (
  spacing: Spacing,
  eagerness: Eagerness,
) {
  set_time_limit(120s)
  strokes = List.filled_by(12, i => line(0.0, F64(i * spacing), 100.0, F64(i * spacing)))
  expect error(sketch_of(strokes, eagerness: eagerness)) <= 1.6 * 11.0 + 0.1
}

test "hatching doesn't drag a line that was merged by hand" {
  (second, flick) = each(
    (line(0.0, 24.0, 400.0, 24.0), line(200.0, 0.0, 200.0, 24.0)),
    (line(430.0, 0.0, 800.0, 0.0), line(400.0, 0.0, 430.0, 0.0)),
  )
  var sketch = sketch_of([line(0.0, 0.0, 400.0, 0.0), second])
  merge_first_two(edit sketch, Curve.through(flick, 1.0))
  for i in 1..=14 {
    sketch.draw(line(0.0, F64(i) * -4.0 + 8.0, 400.0, F64(i) * -4.0 + 8.0), 1.0)
  }

  expect sketch.bundles[sketch.home_of(0) else 0].strokes.size > 3
  expect furthest_from(strokes_of(sketch), inks(sketch)) <= 32.1
}

test "a line that was merged from far apart takes new tries, and keeps near the old ones" {
  var sketch = sketch_of([line(0.0, 0.0, 400.0, 0.0), line(0.0, 60.0, 400.0, 60.0)])
  merge_first_two(edit sketch, Curve.through(line(200.0, 0.0, 200.0, 60.0), 1.0))
  for i in 0..25 {
    sketch.draw(line(0.0, F64(40 + 5 * i), 400.0, F64(40 + 5 * i)), 1.0)
  }

  expect sketch.home_of(5) == sketch.home_of(0)
  expect furthest_from(strokes_of(sketch), inks(sketch)) <= 80.1
}

test "narrow shapes that were kept as one bundle open with all their strokes, and ink near them" {
  hatching = List.filled_by(12, i => line(0.0, F64(i * 6), 100.0, F64(i * 6)))
  (traces, within) = each((rim(), 8.0), (finger(), 8.0), (spiral(), 8.0), (hatching, 17.7))
  filed = traces.map(trace => Filed { trace, grain: 1.0, bundle: 0, status: :gathered })
  sketch = Sketch.restored(filed, 5)
  expect sketch.strokes.map(stroke => stroke.trace) == traces
  expect error(sketch) <= within
}

test "a merge bridges a gap in one side of a finger, and doesn't cross to the other" {
  (gap, base) = (each(15.0, 45.0), each(400.0, 440.0))
  most = [point(300.0, 400.0)] + fingertip(30.0, 240.0)
  var sketch = sketch_of([most, line(330.0, 240.0 + gap, 330.0, base)], eagerness: 0)
  merge_first_two(edit sketch, Curve.through(line(330.0, 240.0, 330.0, 240.0 + gap), 1.0))
  expect furthest(only_line(sketch), most + [point(330.0, base)]) < 2.0
  expect runs_between(only_line(sketch), point(300.0, 400.0), point(330.0, base))
}

test "no flick along a finger leaves its two sides to be inked as one" {
  var sketch = sketch_of(finger())
  (x, y) = (each(296.0, 304.0, 326.0, 334.0), each(210.0, 260.0, 360.0))
  expect split_along(edit sketch, Curve.through(line(x, y, x, y + 30.0), 1.0))
  expect sketch.bundles.size == 2 and error(sketch) < 3.0
}

// A split may leave a gap to bridge, so there may be ink where there's no stroke.
fn uninked_after_split(shape: Shape, spot: u16, angle: u8) -> F64 {
  var sketch = sketch_of(shape.arcs())
  outline = Curve.through(shape.outline(), 1.0)
  middle = outline.points[Int(spot) % outline.points.size]
  reach = polar(20.0, F64(angle)) - polar(0.0, 0.0)
  _ = split_along(edit sketch, Curve.through([middle - reach, middle + reach], 1.0))
  furthest_from(strokes_of(sketch), inks(sketch))
}

test "a split leaves no part of a narrow shape without ink" (shape: Shape, spot: u16, angle: u8) {
  set_time_limit(120s)
  expect uninked_after_split(shape, spot, angle) < 12.0
}

test "the end of a spiral is still inked when a split leaves a gap before it" {
  expect uninked_after_split(Shape { kind: :spiral, width: 40, seed: 5 }, 0, 0) < 12.0
}

test "half of an oval still goes round its tip after a split" {
  expect uninked_after_split(Shape { kind: :oval, width: 36, seed: 25601 }, 10460, 0) < 12.0
}

test "a split doesn't bridge a gap straight across the turns of a spiral" {
  var sketch = sketch_of(Shape { kind: :spiral, width: 51, seed: 12 }.arcs())
  expect split_along(edit sketch, Curve.through(line(379.4, 332.2, 419.4, 333.6), 1.0))
  expect error(sketch) < 12.0
}

test "an arc that ends just past the tip of an oval keeps its curl" {
  arcs = Shape { kind: :oval, width: 49, seed: 55419 }.arcs()
  expect error(sketch_of(arcs[..5], eagerness: 1)) < 12.0
}
