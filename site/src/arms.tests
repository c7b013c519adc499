// Crossings and forks as a hand draws them, with arms that bend, weave and tremble.
import random
import ./curve { Curve }
import ./end { ends_of }
import ./gathering { Eagerness }
import ./geometry { Point, point, snapped }
import ./helpers/generated { feathered }
import ./helpers/ruler { widest_gap, wobble_of }
import ./helpers/sketches { groups, merge_first_two }
import ./sketch { Sketch }

type Length = Int where 60 <= it <= 300
type Bend = Int where -60 <= it <= 60

// It turns steadily, by `bend` degrees in all.
data Arm { length: Length, bend: Bend }

// A point every 4 pixels, going out from (400, 300).
fn Arm.toward(self, degrees: Int) -> List<Point> {
  var points: List<Point> = [point(400.0, 300.0)]
  for i in 0..@length / 4 {
    angle = (F64(degrees) + F64(@bend * i * 4) / F64(@length)).to_radians()
    points.push(points[i] + point(angle.cos(), angle.sin()) * 4.0)
  }

  points
}

// The stroke comes in along one arm, and goes out along another.
fn through(inward: [Point], outward: [Point]) -> List<Point> { inward.reversed() + outward[1..] }

// It weaves by up to 3 pixels, trembles by up to 1, and goes either way.
fn by_hand(shape: [Point], edit dice: random.Rng) -> List<Point> {
  (sway, phase, pace) = (3.0 * dice.float(), 6.3 * dice.float(), 0.2 * dice.float())
  var trace = List<Point>()
  for i, at in shape {
    sideways =
      (shape[min(i + 1, shape.size - 1)] - shape[max(i - 1, 0)]).normalize_or_zero().perpendicular()
    tremble = point(dice.float() - 0.5, dice.float() - 0.5) * 2.0
    trace.push(snapped(at + sideways * (sway * (phase + pace * F64(i)).sin()) + tremble))
  }

  if dice.chance(0.5) { trace } else { trace.reversed() }
}

type Turn = Int where 0 <= it <= 110

// Two shapes that go through (400, 300). Those of a fork come in along the same arm.
data Junction { is_fork: Bool, turn: Turn, arms: [Arm; 4] }

fn Junction.shapes(self) -> [List<Point>; 2] {
  stem = @arms[0].toward(180)
  [
    through(stem, @arms[1].toward(0)),
    through(if @is_fork { stem } else { @arms[2].toward(180 + @turn) }, @arms[3].toward(@turn)),
  ]
}

// In wobbles, how far both shapes get from each other on one side of the junction.
fn Junction.opening(self) -> F64 {
  [a, b] = @shapes()
  after = min(widest_gap(@arms[1].toward(0), [b]), widest_gap(@arms[3].toward(@turn), [a]))
  before = min(widest_gap(@arms[0].toward(180), [b]), widest_gap(@arms[2].toward(180 + @turn), [a]))
  (if @is_fork { after } else { max(before, after) }) / max(wobble_of(a), wobble_of(b))
}

fn Junction.at_random(edit dice: random.Rng) -> Junction {
  var arms = [Arm { length: 60, bend: 0 }; 4]
  for edit arm in arms {
    arm = Arm { length: 60 + dice.below(241), bend: dice.below(121) - 60 }
  }

  Junction { is_fork: dice.chance(0.5), turn: dice.below(60), arms }
}

// Stroke i is a try at the shape `aims[i]`.
fn Junction.drawn(self, aims: [Int], eagerness: Eagerness, seed: u16) -> Sketch {
  var dice = random.new(seed), sketch = Sketch(eagerness: eagerness)
  for aim in aims { sketch.draw(by_hand(@shapes()[aim], edit dice), 1.0) }
  sketch
}

// These are the two limits that README.md gives.
fn is_kept_apart(junction: Junction, eagerness: Eagerness, seed: u16) -> Bool {
  opening = junction.opening()
  var sketch = junction.drawn([0, 1], eagerness, seed)
  if sketch.bundles.size == 1 { return opening <= 2.0 }
  opening <= 4.0 or flicks_between(sketch).all(flick => {
    var tried = copy sketch
    merge_first_two(edit tried, flick) catch _ { return true }
    false
  })
}

// From an end or the middle of one line, to an end or the middle of the other.
fn flicks_between(sketch: Sketch) -> List<Curve> {
  spots = sketch.bundles.map(
    bundle => ends_of(bundle.line) + [bundle.line.points[bundle.line.steps() / 2]]
  )
  spots[0].flat_map(from => spots[1].map(to => Curve.through([from, to], 1.0)))
}

test "arms that part are kept apart, however they bend" (
  junction: Junction,
  eagerness: Eagerness,
  seed: u16,
) {
  expect is_kept_apart(junction, eagerness, seed)
}

// Generated arms are mostly short and straight, and it's the rest that are hard to judge.
test "600 pairs of arms that meet at under 60 degrees are kept apart, on the most eager pad" {
  set_time_limit(120s)
  var dice = random.new(1), plain = 0
  for seed in 0..600 {
    junction = Junction.at_random(edit dice)
    expect is_kept_apart(junction, 10, u16(seed))
    if junction.opening() > 4.0 { plain += 1 }
  }

  expect plain > 200
}

test "a crossing whose arms bend until they're side by side can't be merged" {
  arms = [(300, 0), (152, 45), (300, 40), (180, -50)].map(((length, bend)) => Arm { length, bend })
  junction = Junction { is_fork: false, turn: 50, arms: [arms[0], arms[1], arms[2], arms[3]] }
  var sketch = junction.drawn([0, 1], 10, 0)
  for flick in flicks_between(sketch) {
    expect merge_first_two(edit sketch, flick) fails :would_clash
  }
}

type Aim = Int where 0 <= it <= 1
type Aims = List<Aim> where it.size <= 6

fn has_a_line_each(junction: Junction, aims: [Int], eagerness: Eagerness, seed: u16) -> Bool {
  groups(junction.drawn(aims, eagerness, seed)).all(ids => ids.all(id => aims[id] == aims[ids[0]]))
}

test "tries at two arms, in any order, never share a line" (
  junction: Junction,
  aims: Aims,
  eagerness: Eagerness,
  seed: u16,
) {
  set_time_limit(120s)
  if junction.opening() > 2.0 {
    expect has_a_line_each(junction, aims.map(aim => Int(aim)), eagerness, seed)
  }
}

// A pad that kept everything apart would pass the tests above.
test "tries at one bent and shaky shape do share a line" (junction: Junction, seed: u16) {
  expect junction.drawn([0, 0, 0], 5, seed).bundles.size == 1
}

// In pixels, how far the ink gets from the shapes, or they from the ink.
fn feathered_error(junction: Junction, eagerness: Eagerness, seed: u16) -> F64 {
  shapes = junction.shapes()
  var dice = random.new(seed)
  var strokes = feathered(shapes[0], 3, seed) + feathered(shapes[1], 3, seed +% 1)
  dice.shuffle(edit strokes)
  var sketch = Sketch(eagerness: eagerness)
  for stroke in strokes { sketch.draw(stroke, 1.0) }
  inks = sketch.bundles.map(bundle => bundle.line.points)
  (shapes.map(shape => widest_gap(shape, inks)) + inks.map(ink => widest_gap(ink, shapes))).max()
    else 0.0
}

// The strokes weave by 3, and two that are 120 long can be one line if they're 19 apart.
test "both arms are inked when they're built from short strokes" (
  junction: Junction,
  eagerness: Eagerness,
  seed: u16,
) {
  set_time_limit(120s)
  expect feathered_error(junction, eagerness, seed) <= 22.0
}

type Opening = fork | crossing | parallel
type Rib = Int where 0 <= it <= 8
type Ribs = List<Rib> where it.size <= 8

// Nine shapes that fan out from one arm to another, which are 1.5 to 3.2 wobbles apart at most.
data Fan { opening: Opening, arm: Arm, width: u8 }

fn Fan.rib(self, rib: Rib) -> List<Point> {
  middle = through(@arm.toward(180), @arm.toward(0))
  widest = wobble_of(middle) * (1.5 + F64(@width) / 150.0) * (F64(rib) / 8.0 - 0.5)
  List.filled_by(middle.size - 1, i => {
    along = 2.0 * F64(i) / F64(middle.size - 2) - 1.0
    share = match @opening {
      :fork => max(along, 0.0)
      :crossing => along
      :parallel => 1.0
    }

    middle[i] + (middle[i + 1] - middle[i]).normalize_or_zero().perpendicular() * (widest * share)
  })
}

// Smoothing can bring each stroke a pixel nearer.
fn is_never_too_wide(sketch: Sketch) -> Bool {
  sketch.bundles.all(bundle => {
    traces = bundle.strokes.map(stroke => stroke.trace)
    limit = 2.0 * (traces.map(trace => wobble_of(trace)).max() else 0.0) + 2.0
    traces.all(a => traces.all(b => widest_gap(a, [b]) <= limit))
  })
}

test "whatever is drawn between them, arms that part by over 2 wobbles aren't gathered" (
  fan: Fan,
  ribs: Ribs,
  eagerness: Eagerness,
) {
  set_time_limit(120s)
  var sketch = Sketch(eagerness: eagerness)
  for rib in [0, 8] + ribs { sketch.draw(fan.rib(rib), 1.0) }
  expect is_never_too_wide(sketch)
}
