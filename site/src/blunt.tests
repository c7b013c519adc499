// A corner that was plainly drawn has to be a corner in the ink, and a curve mustn't gain one.
import random
import ./curve { Curve }
import ./flick { merge_along }
import ./geometry { Point, direction, point, snapped }
import ./helpers/generated { Elbow, Heading, Length, Zoom, shaky }
import ./helpers/inks { bluntness, bluntness_of, liner_ink, only_line, sharpest_turn }
import ./helpers/readback { covers }
import ./helpers/scenes { roof }
import ./helpers/shapes { furthest, line, path, polar, toward }
import ./helpers/sketches { merge_first_two, sketch_of }
import ./pen { Pen }
import ./sketch { Sketch }

fn house() -> List<Point> {
  path([
    (300.0, 450.0), (300.0, 300.0), (400.0, 220.0), (500.0, 300.0), (500.0, 450.0), (300.0, 450.0),
  ])
}

fn lid() -> List<Point> {
  path([(250.0, 300.0), (400.0, 240.0), (550.0, 300.0), (400.0, 360.0), (250.0, 300.0)])
}

fn sign() -> List<Point> {
  path([
    (350.0, 180.0), (450.0, 180.0), (520.0, 250.0), (520.0, 350.0), (450.0, 420.0), (350.0, 420.0),
    (280.0, 350.0), (280.0, 250.0), (350.0, 180.0),
  ])
}

test "a roof, a house, a lid and a sign are sharp" {
  shape = each(roof(), house(), lid(), sign())
  expect bluntness(sketch_of([shape]), shape) <= 2.5
}

test "the brush covers the roof's peak, and not the place where a hill would pass" {
  inked = Pen { nib: :brush }.path(only_line(sketch_of([roof()])))
  expect covers(inked, point(400.0, 320.0)) and not covers(inked, point(400.0, 328.0))
}

test "a roof that's drawn in two overlapping pieces is sharp" {
  sketch = sketch_of([
    path([(250.0, 400.0), (400.0, 320.0), (445.0, 344.0)]),
    path([(355.0, 344.0), (400.0, 320.0), (550.0, 400.0)]),
  ])
  expect bluntness(sketch, roof()) <= 2.5
}

test "a roof whose sides are merged with a flick is sharp" {
  var sketch = sketch_of([roof()[..2].list(), roof()[1..].list()])
  expect merge_along(edit sketch, Curve.through(line(340.0, 335.0, 460.0, 335.0), 1.0)) == :done
  expect bluntness(sketch, roof()) <= 2.5
}

test "a quick circle is still one smooth ring" {
  sketch = sketch_of([List.filled_by(20, i => polar(80.0, F64(i) * 20.0))])
  expect only_line(sketch).is_closed and sharpest_turn(sketch) <= 15.0
}

test "a bend between two straight sides is still smooth" {
  bend = List.filled_by(13, i => point(400.0, 360.0) + toward(F64(i) * 5.0 - 90.0) * 60.0)
  trace = [point(250.0, 300.0)] + bend + [bend[12] + toward(60.0) * 150.0]
  expect sharpest_turn(sketch_of([trace])) <= 15.0
}

test "a tremble is still taken out" {
  xs = List.filled_by(201, i => 200.0 + 2.0 * F64(i))
  sketch = sketch_of([xs.map(x => point(x, 300.0 + 2.0 * (x / 5.0).sin()))])
  expect sharpest_turn(sketch) <= 15.0
  expect furthest(liner_ink(sketch), line(200.0, 300.0, 600.0, 300.0)) <= 2.0
}

test "any corner comes to a point, with either pen and at any zoom" (elbow: Elbow, zoom: Zoom) {
  shape = elbow.outline()
  sketch = sketch_of([shape])
  expect bluntness(sketch, shape) <= 2.5 and sharpest_turn(sketch) >= F64(elbow.turn) - 2.0
  expect covers(Pen { nib: :brush, weight: 1 }.path(only_line(sketch)), shape[1])

  var zoomed = Sketch()
  zoomed.draw(shape.map(at => at / F64(zoom)), 1.0 / F64(zoom))
  on_screen = Curve.through(only_line(zoomed).points.map(at => at * F64(zoom)), 0.25)
  expect bluntness_of(on_screen, shape) <= 2.5
}

test "the least corner with the shortest sides is sharp, whichever way it faces" {
  for heading in 0..360 by 7 {
    shape = Elbow { heading, turn: 40, is_left: heading % 2 == 0, first: 40, second: 40 }.outline()
    expect sharpest_turn(sketch_of([shape])) >= 38.0
  }
}

type Slight = Int where 0 <= it <= 30
type Steep = Int where 120 < it <= 155

test "a slight turn is smoothed, and a steep one is sharp" (
  elbow: Elbow,
  slight: Slight,
  steep: Steep,
) {
  (from, tip) = (elbow.outline()[0], elbow.outline()[1])
  ends = [Int(slight), Int(steep)].map(turn => tip + toward(F64(elbow.heading + turn)) * 80.0)
  expect sharpest_turn(sketch_of([[from, tip, ends[0]].list()])) <= 15.0
  expect bluntness(sketch_of([[from, tip, ends[1]].list()]), [from, tip, ends[1]]) <= 2.5
}

type Sides = Int where 3 <= it <= 9

// This can fail under `stet test --for`. With sides 6, length 196, heading 0 and start 252, the ink
// misses the limit by 0.001 pixels. That's known, and the limit is left as strict on purpose.
test "a polygon keeps every corner, wherever its stroke starts" (
  sides: Sides,
  length: Length,
  heading: Heading,
  start: u8,
) {
  var shape: List<Point> = [point(400.0, 300.0)]
  for i in 0..sides {
    shape.push(shape[i] + toward(F64(heading + 360 * i / sides)) * F64(length))
  }

  shape[sides] = shape[0]
  from = shape[0].mix(shape[1], F64(start) / 256.0)
  expect bluntness(sketch_of([[from] + shape[1..=sides] + [shape[1]]]), shape) <= 2.5
}

type Figure = roof | house | lid | sign

fn Figure.outline(self) -> List<Point> {
  match self {
    :roof => roof()
    :house => house()
    :lid => lid()
    :sign => sign()
  }
}

type Nudge = Int where -2 <= it <= 2
data Manner { x: Nudge, y: Nudge, is_backward: Bool }

fn Manner.applied(self, shape: [Point], scale: F64 = 1.0) -> List<Point> {
  moved = shape.map(at => at + point(F64(@x), F64(@y)) * scale)
  if @is_backward { moved.reversed() } else { moved }
}

test "three tries at a shape are sharp" (figure: Figure, manners: [Manner; 3]) {
  shape = figure.outline()
  expect bluntness(sketch_of(manners.map(manner => manner.applied(shape))), shape) <= 4.0
}

// How many lines two tries at a closed shape make, if they start from the given corners.
fn lines_from(shape: [Point], starts: [Int], seed: u16) -> Int {
  var dice = random.new(seed), tries = List<List<Point>>()
  for start in starts {
    nudge = point(dice.float() - 0.5, dice.float() - 0.5) * 4.0
    trace = (shape[start..] + shape[1..=start]).map(at => snapped(at + nudge))
    tries.push(if dice.chance(0.5) { trace } else { trace.reversed() })
  }

  sketch_of(tries).bundles.size
}

test "a lid that's drawn from the top and then from the bottom is one line" {
  expect lines_from(lid(), [1, 3], 152) == 1
}

test "tries at a closed shape make one line, whichever corners they start from" (seed: u16) {
  box = path([(0.0, 0.0), (150.0, 0.0), (150.0, 150.0), (0.0, 150.0), (0.0, 0.0)])
  for shape in [box, house(), lid()] {
    for start in 0..shape.size - 1 { expect lines_from(shape, [1, start], seed) == 1 }
  }
}

test "tries that miss each other still turn in one place" (elbow: Elbow, manners: [Manner; 3]) {
  shape = Elbow { ..elbow, first: max(elbow.first, 120), second: max(elbow.second, 120) }.outline()
  sketch = sketch_of(manners.map(manner => manner.applied(shape, scale: 2.0)))
  expect sharpest_turn(sketch) >= F64(elbow.turn) - 5.0 and bluntness(sketch, shape) <= 8.0
}

type Overlap = Int where 20 <= it <= 40

test "pieces that each go a little way round a corner make a sharp one" (
  elbow: Elbow,
  overlaps: [Overlap; 2],
) {
  shape = elbow.outline()
  past = [0, 1].map(i => shape[1] + direction(shape[1], shape[2 * i]) * F64(overlaps[i]))
  sketch = sketch_of([shape[..2] + [past[1]], [past[0]] + shape[1..]])
  expect bluntness(sketch, shape) <= 2.5 and sharpest_turn(sketch) >= F64(elbow.turn) - 2.0
}

test "any two sides that are merged at their ends come to a point" (elbow: Elbow) {
  shape = elbow.outline()
  var sketch = sketch_of([shape[..2].list(), shape[1..].list()])
  merge_first_two(edit sketch, Curve.through([shape[1]], 1.0))
  expect bluntness(sketch, shape) <= 2.5 and sharpest_turn(sketch) >= F64(elbow.turn) - 2.0
}

test "a shaky stroke of a shape is sharp" (figure: Figure, seed: u16) {
  expect bluntness(sketch_of([shaky(figure.outline(), seed)]), figure.outline()) <= 4.0
}

// It sways by 2 pixels, every 31.
fn trembling(shape: [Point], phase: Heading) -> List<Point> {
  aim = Curve.through(shape, 0.5)
  List.filled_by(aim.points.size, i => {
    sway = 2.0 * (F64(phase).to_radians() + F64(i) * aim.step / 5.0).sin()
    aim.points[i] + aim.headings[i].perpendicular() * sway
  })
}

test "a trembling roof keeps its peak" (phase: Heading) {
  sketch = sketch_of([trembling(roof(), phase)])
  expect bluntness(sketch, roof()) <= 4.0 and sharpest_turn(sketch) >= 45.0
}

type Radius = Int where 50 <= it <= 200

// An arc between two straight sides.
fn rounded(elbow: Elbow, radius: Radius) -> List<Point> {
  (from, to) = (F64(elbow.heading), F64(elbow.heading + elbow.turn))
  bend = List.filled_by(31, i => polar(F64(radius), from + (to - from) * F64(i) / 30.0))
  [bend[0] - toward(from + 90.0) * F64(elbow.first)]
    + bend
    + [bend[30] + toward(to + 90.0) * F64(elbow.second)]
}

test "a bend gains no corner, in one try or three" (
  elbow: Elbow,
  radius: Radius,
  manners: [Manner; 3],
) {
  shape = rounded(elbow, radius)
  expect sharpest_turn(sketch_of([shape])) <= 15.0
  expect sharpest_turn(sketch_of(manners.map(manner => manner.applied(shape)))) <= 15.0
}

test "a circle gains no corner, whether it's quick, shaky or trembling" (
  radius: Radius,
  from: Heading,
  seed: u16,
) {
  quick = List.filled_by(20, i => polar(F64(radius + 20), F64(from + 20 * i)))
  slow = List.filled_by(191, i => polar(F64(radius + 20), F64(from + 2 * i)))
  for trace in [quick, shaky(slow, seed), trembling(slow, from)] {
    expect sharpest_turn(sketch_of([trace])) <= 15.0
  }
}

type Pace = Int where 10 <= it <= 40

test "the crests of a wave gain no corners" (pace: Pace, radius: Radius) {
  height = F64(pace * pace) / F64(radius)
  wave = List.filled_by(200, i => point(F64(2 * i), height * (F64(2 * i) / F64(pace)).sin()))
  expect sharpest_turn(sketch_of([wave])) <= 15.0
}

test "the later tries decide between a corner and a bend" {
  elbow = Elbow { heading: 0, turn: 50, is_left: false, first: 150, second: 150 }
  bend = rounded(elbow, 60)
  pointed = [bend[0], polar(60.0 / 25.0.to_radians().cos(), 25.0), bend[bend.size - 1]]
  expect sharpest_turn(sketch_of([pointed, bend, bend])) <= 15.0

  // The last of three tries has over half of the say.
  expect sharpest_turn(sketch_of([bend, bend, pointed])) >= 25.0
}

test "a stroke that starts just before a corner, and closes there, keeps it" {
  var shape: List<Point> = [point(400.0, 300.0)]
  for i in 0..6 { shape.push(shape[i] + toward(F64(360 * i / 7)) * 40.0) }
  trace = [shape[0].mix(shape[1], 173.0 / 256.0)] + shape[1..] + shape[..2]
  expect bluntness(sketch_of([trace]), shape + [shape[0]]) <= 2.5
}

test "a try that sticks out past both ends of a V is still gathered" {
  shape = Elbow { heading: 113, turn: 108, is_left: false, first: 120, second: 120 }.outline()
  tries = [(0.0, -4.0), (2.0, 0.0), (4.0, 4.0)].map(((x, y)) => shape.map(at => at + point(x, y)))
  expect sketch_of([tries[0].reversed(), tries[1], tries[2]]).bundles.size == 1
}
