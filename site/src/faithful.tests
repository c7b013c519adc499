// The ink, held against the strokes just as they were drawn. The limits are README.md's.
import random
import ./curve { Curve }
import ./flick { merge_along, split_along }
import ./geometry { Point, point, snapped }
import ./helpers/inks { keeps_to_strokes }
import ./helpers/shapes { unit }
import ./helpers/sketches { sketch_of }
import ./sketch { Sketch }

type Doodle = arc | coil | scrub | scribble | meander

fn Doodle.trace(self, edit dice: random.Rng) -> List<Point> {
  start = point(300.0 + 60.0 * dice.float(), 250.0 + 60.0 * dice.float())
  var trace: List<Point> = [start], heading = 6.3 * dice.float()
  match self {
    :arc => {
      (steps, sweep) = (3 + dice.below(80), (dice.float() - 0.5) * 5.0)
      for i in 0..steps {
        heading += sweep / F64(steps)
        trace.push(trace[i] + unit(heading) * 4.0)
      }
    }
    :coil => {
      (steps, radius) = (10 + dice.below(250), 4.0 + 100.0 * dice.float())
      (growth, drift) = (dice.float() - 0.5, 0.3 * dice.float() * dice.float())
      for i in 0..steps {
        heading += 4.0 / (radius * (1.0 + growth * F64(i) / F64(steps)))
        trace.push(trace[i] + (unit(heading) + point(drift, 0.0)) * 4.0)
      }
    }
    :scrub => {
      (legs, length, drift) = (2 + dice.below(12), 10.0 + 250.0 * dice.float(), 14.0 * dice.float())
      for i in 1..=legs {
        along = length * (F64(i % 2) + 0.3 * (dice.float() - 0.5))
        across = drift * (F64(i) * 0.5 + dice.float())
        trace.push(start + unit(heading) * along + unit(heading).perpendicular() * across)
      }
    }
    :scribble => {
      size = 10.0 + 250.0 * dice.float()
      for _ in 0..=dice.below(9) {
        trace.push(start + point(dice.float() - 0.5, dice.float() - 0.5) * size)
      }
    }
    :meander => {
      var bend = 0.0
      whim = 0.4 * dice.float()
      for i in 0..5 + dice.below(250) {
        bend = 0.9 * bend + whim * (dice.float() - 0.5)
        heading += bend
        trace.push(trace[i] + unit(heading) * 4.0)
      }
    }
  }

  trace.map(snapped)
}

fn any_doodle(edit dice: random.Rng) -> List<Point> {
  Doodle.all[dice.below(Doodle.all.size)].trace(edit dice)
}

// Ten strokes, most of which are loose tries at parts of one doodle, and perhaps flicks among them.
fn busy_sketch(seed: u16, has_flicks: Bool = false) -> Sketch {
  var dice = random.new(seed), sketch = Sketch(eagerness: 3 + dice.below(8))
  aim = Curve.through(any_doodle(edit dice), 1.0).points
  spread = 60.0 * dice.float()
  for _ in 0..10 {
    if dice.chance(0.25) {
      sketch.draw(any_doodle(edit dice), 1.0)
    } else {
      (i, j) = (dice.below(aim.size), dice.below(aim.size))
      shift = point(dice.float() - 0.5, dice.float() - 0.5) * spread
      sketch.draw(aim[min(i, j)..=max(i, j)].map(at => snapped(at + shift)), 1.0)
    }

    if not has_flicks { continue }
    middle = aim[dice.below(aim.size)]
    reach = point(dice.float() - 0.5, dice.float() - 0.5) * 150.0
    flick = Curve.through([middle - reach, middle + reach], 1.0)
    if dice.chance(0.5) { _ = merge_along(edit sketch, flick) }
    if dice.chance(0.3) { _ = split_along(edit sketch, flick) }
  }

  sketch
}

fn is_faithful(sketch: Sketch) -> Bool { sketch.bundles.all(keeps_to_strokes) }

test "the ink of one stroke keeps to what was drawn" (doodle: Doodle, seed: u16) {
  var dice = random.new(seed)
  expect is_faithful(sketch_of([doodle.trace(edit dice)]))
}

test "a stroke that's mistaken for a loop doesn't lose its loose ends" {
  (doodle, seed) = each((Doodle.scribble, 21), (:coil, 665), (:scrub, 2803))
  var dice = random.new(u64(seed))
  expect is_faithful(sketch_of([doodle.trace(edit dice)]))
}

test "the ink of gathered strokes keeps to what was drawn" (seed: u16) {
  set_time_limit(120s)
  expect is_faithful(busy_sketch(seed))
}

test "merges and splits leave no stroke without ink" (seed: u16) {
  set_time_limit(120s)
  expect is_faithful(busy_sketch(seed, has_flicks: true))
}

test "one merge after another doesn't take the ink off the first strokes" {
  expect is_faithful(busy_sketch(233, has_flicks: true))
}

test "splitting a line that was merged from far apart doesn't take the ink off a stroke" {
  expect is_faithful(busy_sketch(each(170, 1456), has_flicks: true))
}
