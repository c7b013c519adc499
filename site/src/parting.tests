import random
import ./flick { split_along }
import ./geometry { Point, point, snapped }
import ./helpers/inks { ink_of, look_like }
import ./helpers/shapes { arc, line }
import ./helpers/sketches { groups, sketch_of }
import ./sketch { Sketch }

test "a stroke that's beyond the ends of a flick goes with the line that it lies on" {
  rails = [line(200.0, 300.0, 700.0, 300.0), line(200.0, 312.0, 700.0, 312.0)]
  var sketch =
    sketch_of(rails + [line(200.0, 312.0, 400.0, 312.0), line(500.0, 300.0, 700.0, 300.0)])
  x = each(250.0, 410.0, 570.0)
  expect sketch.bundles.size == 1
  expect split_along(edit sketch, Curve.through(line(x, 306.0, x + 80.0, 306.0), 1.0))
  expect groups(sketch) == [[0, 3], [1, 2]]
  expect [0, 1].all(id => look_like(ink_of(sketch, id), [rails[id]]))
}

type Road = level | bend | ring | wave

fn Road.middle(self) -> Curve {
  Curve.through(
    match self {
      :level => line(100.0, 300.0, 700.0, 300.0)
      :bend => arc(200.0, 0.0, 170.0)
      :ring => arc(110.0, 0.0, 360.0)
      :wave => List.filled_by(121, i => point(F64(5 * i), 40.0 * (F64(i) / 14.0).sin()))
    },
    1.0,
  )
}

fn beside(
  middle: Curve,
  from: Int,
  to: Int,
  offset: F64,
  sway: F64 = 0.0,
  phase: F64 = 0.0,
) -> List<Point> {
  List.filled_by(to - from + 1, i => {
    away = offset + sway * (phase + F64(i) / 12.0).sin()
    snapped(middle.points[from + i] + middle.headings[from + i].perpendicular() * away)
  })
}

// Each side of a road is drawn in one stroke or a chain of them, and then gone over here and there.
// The strokes weave by an eighth of its width. It's none unless they're gathered into one line.
fn parts_by_side(road: Road, seed: u16) -> Bool? {
  var dice = random.new(seed), stretches = List<(Int, Int, Int)>()
  (middle, width) = (road.middle(), 8.0 + 6.0 * dice.float())
  last = middle.steps()
  for side in [-1, 1] {
    stride = if dice.chance(0.5) { last } else { 25 + dice.below(20) }
    for from in 0..last - 15 by stride {
      stretches.push((side, from, min(from + stride + 15, last)))
    }
  }

  for _ in 0..dice.below(7) {
    from = dice.below(last - 20)
    stretches.push(([-1, 1][dice.below(2)], from, min(from + 20 + dice.below(40), last)))
  }

  var sketch = Sketch(eagerness: 10)
  for (side, from, to) in stretches {
    trace = beside(
      middle,
      from,
      to,
      F64(side) * width / 2.0,
      sway: width / 8.0,
      phase: 6.3 * dice.float(),
    )
    sketch.draw(if dice.chance(0.5) { trace } else { trace.reversed() }, 1.0)
  }

  if sketch.bundles.size != 1 { return none }
  from = dice.below(last - 20)
  split_along(edit sketch, Curve.through(beside(middle, from, from + 20, 0.0), 1.0))
    and groups(sketch).all(ids => ids.all(id => stretches[id].0 == stretches[ids[0]].0))
}

test "a flick anywhere between two lines parts all their strokes by side" (road: Road, seed: u16) {
  set_time_limit(120s)
  expect parts_by_side(road, seed) != false
}

test "a flick between two chains that only meet end to end parts their strokes by side" {
  expect parts_by_side(:ring, 1602) == true
}

test "a stroke that wanders goes by the side that it's on where it's nearest to the flick" {
  rails = [line(200.0, 300.0, 700.0, 300.0), line(200.0, 312.0, 700.0, 312.0)]
  var sketch = sketch_of(rails + [line(350.0, 301.0, 600.0, 311.0)])
  (x, joins_upper) = each((220.0, true), (370.0, true), (520.0, false), (620.0, false))
  expect split_along(edit sketch, Curve.through(line(x, 306.0, x + 60.0, 306.0), 1.0))
  expect groups(sketch).size == 2 and (sketch.home_of(2) == sketch.home_of(0)) == joins_upper
}

test "a flick across two lines parts their strokes by side" {
  rails = [line(200.0, 300.0, 700.0, 300.0), line(200.0, 312.0, 700.0, 312.0)]
  var sketch = sketch_of(
    rails[..] + rails + [line(200.0, 312.0, 400.0, 312.0), line(500.0, 300.0, 700.0, 300.0)]
  )
  x = each(300.0, 450.0, 600.0)
  expect split_along(edit sketch, Curve.through(line(x, 280.0, x, 330.0), 1.0))
  expect groups(sketch) == [[0, 2, 5], [1, 3, 4]]
}
