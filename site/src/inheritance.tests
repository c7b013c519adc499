import random
import ./flick { lift_along, merge_along, split_along }
import ./helpers/inks { ink_of, is_inked_at, look_like }
import ./helpers/ruler { gap_to }
import ./helpers/scenes { sun_and_horizon, sunset }
import ./helpers/shapes { arc, line, path, polar }
import ./helpers/sketches { groups, sketch_of, trim_across }
import ./sketch { Sketch }

fn stroke(x1: F64, y1: F64, x2: F64, y2: F64) -> Curve { Curve.through(line(x1, y1, x2, y2), 1.0) }

// Where each piece of a level line starts and stops, to the nearest pixel.
fn across(sketch: Sketch, id: Int) -> List<Int> {
  ends = ink_of(sketch, id).flat_map(piece => [piece[0].x, piece[piece.size - 1].x].list())
  ends.map(x => x.round().to_int_clamped()).sorted()
}

test "a stroke beside a bare stretch leaves it bare, and one along it restores it" {
  var sketch = sunset()
  sun = sketch.bundles[0]
  sketch.draw(line(210.0, 364.0, 300.0, 364.0), 1.0)
  expect groups(sketch) == [[0], [1, 2]] and across(sketch, 1) == [200, 322, 478, 600]
  expect sketch.bundles[0] == sun
  sketch.draw(line(350.0, 360.0, 450.0, 360.0), 1.0)
  expect groups(sketch) == [[0], [1, 2, 3]] and across(sketch, 1) == [200, 600]
  expect sketch.bundles[0] == sun
}

test "a stroke has to run along a bare stretch for over 20 pixels of its own screen" {
  (end, grain, is_restored) =
    each((340.0, 1.0, false), (344.0, 1.0, true), (331.0, 0.5, false), (334.0, 0.5, true))
  var sketch = sunset()
  sketch.draw(line(end, 361.0, 230.0, 361.0), grain)
  expect groups(sketch) == [[0], [1, 2]]
  expect is_inked_at(ink_of(sketch, 1), 400.0, 360.0) == is_restored
}

test "a bare stretch keeps its place when a longer stroke turns its line round" {
  var sketch = sunset()
  sketch.draw(line(1100.0, 360.0, 560.0, 360.0), 1.0)
  expect across(sketch, 1) == [200, 322, 478, 1100]
}

test "a stroke restores only the stretch that it runs along, even across the start of a loop" {
  var sketch =
    sketch_of([arc(100.0, 90.0, 450.0), sun_and_horizon()[1], line(200.0, 240.0, 600.0, 240.0)])
  for y in [200.0, 400.0] {
    _ = trim_across(edit sketch, 400.0, y - 20.0, 400.0, y + 20.0)
  }

  sketch.draw(arc(100.0, -20.0, 20.0), 1.0)
  expect ink_of(sketch, 0).size == 2
  sketch.draw(arc(100.0, 82.0, 98.0), 1.0)
  expect groups(sketch) == [[0, 3, 4], [1], [2]]
  expect look_like(ink_of(sketch, 0), [arc(99.0, -37.5, 217.5)], within: 2.5)
}

test "both halves of a split keep the bare stretch, and so does their merge" {
  var sketch = sketch_of(sun_and_horizon() + [line(200.0, 350.0, 600.0, 350.0)])
  _ = trim_across(edit sketch, 400.0, 340.0, 400.0, 380.0)
  before = across(sketch, 1)
  expect before.size == 4 and split_along(edit sketch, stroke(250.0, 330.0, 250.0, 380.0))
  expect groups(sketch) == [[0], [1], [2]] and [1, 2].all(id => across(sketch, id) == before)
  expect merge_along(edit sketch, stroke(250.0, 330.0, 250.0, 380.0)) == :done
  expect groups(sketch) == [[0], [1, 2]] and across(sketch, 1) == before
}

test "a bare stretch doesn't jump across a narrow shape that's drawn on or split" {
  var sketch = sketch_of([
    line(0.0, 0.0, 300.0, 0.0), line(100.0, -60.0, 100.0, 10.0), line(200.0, -60.0, 200.0, 10.0),
  ])
  _ = trim_across(edit sketch, 150.0, -10.0, 150.0, 10.0)
  sketch.draw(path([(230.0, 0.0), (300.0, 0.0), (300.0, 40.0), (230.0, 40.0)]), 1.0)
  sketch.draw(line(290.0, 40.0, 0.0, 40.0), 1.0)
  expect groups(sketch) == [[0, 3, 4], [1], [2]]
  if each(false, true) { expect sketch.split(2, [4]) }
  expect across(sketch, 0).has(100) and not is_inked_at(ink_of(sketch, 0), 150.0, 0.0)
  expect is_inked_at(ink_of(sketch, 4), 150.0, 40.0)
}

test "a trimmed line is lifted whole, and comes back trimmed" {
  var sketch = sunset()
  for lines in [1, 2] {
    expect lift_along(edit sketch, stroke(250.0, 340.0, 250.0, 380.0))
    expect sketch.inked().size == lines
  }

  expect ink_of(sketch, 1) == ink_of(sunset(), 1)
}

test "a stroke still makes one line of two that are trimmed" {
  var sketch = sketch_of(
    sun_and_horizon() + [line(700.0, 360.0, 1000.0, 360.0), line(900.0, 300.0, 900.0, 420.0)]
  )
  for x in [400.0, 950.0] { _ = trim_across(edit sketch, x, 340.0, x, 380.0) }
  sketch.draw(line(550.0, 360.0, 750.0, 360.0), 1.0)
  expect across(sketch, 1) == [200, 322, 478, 900]
}

// Loose tries at parts of a ring, which a flick has bared between two spokes.
test "a ring keeps its gap, and only its gap, through strokes that miss it and splits" (seed: u16) {
  set_time_limit(120s)
  var dice = random.new(seed)
  (start, gap, radius) = (360.0 * dice.float(), 360.0 * dice.float(), 80.0 + 100.0 * dice.float())
  spokes = [-25.0, 25.0].map(off => [polar(30.0, gap + off), polar(230.0, gap + off)].list())
  var sketch = sketch_of([arc(radius, start, start + 360.0)] + spokes)
  (inner, outer) = (polar(radius - 9.0, gap), polar(radius + 9.0, gap))
  expect trim_across(edit sketch, inner.x, inner.y, outer.x, outer.y) == :done
  for _ in 0..4 {
    from = gap + 25.0 + 200.0 * dice.float()
    trace = arc(radius + 8.0 * dice.float() - 4.0, from, from + 30.0 + 80.0 * dice.float())
    sketch.draw(if dice.chance(0.5) { trace } else { trace.reversed() }, 1.0)
    if dice.chance(0.3) {
      _ = sketch.split(sketch.bundles.size - 1, [dice.below(sketch.strokes.size)])
    }
  }

  ink = ink_of(sketch, 0)
  for degrees in 0..360 by 2 {
    is_inked = ink.any(piece => gap_to(piece, polar(radius, gap + F64(degrees))) <= 7.0)
    if degrees < 18 or degrees > 342 { expect not is_inked }
    if 26 <= degrees <= 334 { expect is_inked }
  }
}
