// The corner that Merge makes of two sides that stop short of it.
import ./curve { Curve }
import ./flick { merge_along }
import ./geometry { Point, direction, point, snapped }
import ./helpers/generated { Elbow, Heading, Zoom, shaky }
import ./helpers/inks { bluntness, bluntness_of, sharpest_turn }
import ./helpers/scenes { clean_box, rough_box }
import ./helpers/shapes { arc, line, path }
import ./helpers/sketches { merge_across, reloaded, sketch_of }
import ./neaten { neaten }
import ./sketch { Sketch }

test "a square corner is sharp, whether or not Neaten has made it first" {
  var sketch = sketch_of([line(200.0, 300.0, 392.0, 300.0), line(400.0, 308.0, 400.0, 500.0)])
  if each(false, true) { expect neaten(edit sketch) == 2 }
  expect merge_across(edit sketch, 370.0, 300.0, 400.0, 330.0) == :done
  expect bluntness(sketch, path([(200.0, 300.0), (400.0, 300.0), (400.0, 500.0)])) <= 2.0
}

test "a roof has a sharp peak" {
  var sketch = sketch_of([line(250.0, 400.0, 392.0, 304.0), line(408.0, 304.0, 550.0, 400.0)])
  expect merge_across(edit sketch, 370.0, 319.0, 430.0, 319.0) == :done
  expect bluntness(sketch, path([(250.0, 400.0), (400.0, 298.6), (550.0, 400.0)])) <= 2.0
}

test "an arch is one smooth arc" {
  halves = [arc(150.0, 180.0, 265.0), arc(150.0, 275.0, 360.0)]
  var sketch = sketch_of(halves.map(half => half.map(at => snapped(at + point(0.0, 100.0)))))
  expect merge_across(edit sketch, 370.0, 253.0, 430.0, 253.0) == :done
  expect sharpest_turn(sketch) <= 6.0
}

type Shortfall = Int where 0 <= it <= 20
data Stop { short_by: Shortfall, is_backward: Bool }

// The sides of an elbow, each of which stops short of its tip, and the whole of their shape.
fn sides_of(elbow: Elbow, stops: [Stop; 2]) -> (List<List<Point>>, List<Point>) {
  var shape = elbow.outline(), sides = List<List<Point>>()
  for i, stop in stops {
    shift = direction(shape[1], shape[2 * i]) * F64(stop.short_by)
    shape[2 * i] += shift
    side = [shape[2 * i], shape[1] + shift].list().map(snapped)
    sides.push(if stop.is_backward { side.reversed() } else { side })
  }

  (sides, shape)
}

// It cuts the corner, from 22 pixels before one end to 22 after the other.
fn flick_round(shape: [Point], stops: [Stop; 2]) -> List<Point> {
  [0, 1].list().map(i => shape[1] + direction(shape[1], shape[2 * i]) * F64(stops[i].short_by + 22))
}

fn comes_to_a_point(elbow: Elbow, stops: [Stop; 2]) -> Bool {
  (sides, shape) = sides_of(elbow, stops)
  var sketch = sketch_of(sides)
  if merge_along(edit sketch, Curve.through(flick_round(shape, stops), 1.0)) != :done {
    return false
  }

  var gone_over = reloaded(sketch)
  gone_over.draw(sides[0], 1.0)
  [sketch, gone_over].all(
    each => bluntness(each, shape) <= 2.5 and sharpest_turn(each) >= F64(elbow.turn) - 2.0
  )
}

test "straight sides that stop within 20 pixels of a corner are merged in it, and stay so" (
  elbow: Elbow,
  stops: [Stop; 2],
) {
  expect comes_to_a_point(elbow, stops)
}

test "sides that stop within 20 pixels of a corner on the screen are merged in it, at any zoom" (
  elbow: Elbow,
  stops: [Stop; 2],
  zoom: Zoom,
) {
  (sides, shape) = sides_of(elbow, stops)
  var sketch = Sketch()
  grain = 1.0 / F64(zoom)
  for side in sides { sketch.draw(side.map(at => at * grain), grain) }
  flick = Curve.through(flick_round(shape, stops).map(at => at * grain), grain)
  expect merge_along(edit sketch, flick) == :done
  expect bluntness_of(
    Curve.through(sketch.bundles[0].line.points.map(at => at / grain), 0.25),
    shape,
  ) <= 2.5
}

type Radius = Int where 40 <= it <= 200
type Opening = Int where 4 <= it <= 40

// A corner would stand out beyond the circle.
fn stays_round(radius: Radius, opening: Opening, heading: Heading) -> Bool {
  (middle, half) = (F64(heading), (F64(opening) / F64(radius) / 2.0).to_degrees())
  halves = [
    arc(F64(radius), middle - 140.0, middle - half),
    arc(F64(radius), middle + half, middle + 140.0),
  ]
  var sketch = sketch_of(halves)
  merge_along(edit sketch, Curve.through([halves[0][240], halves[1][0]], 1.0)) == :done
    and sharpest_turn(sketch) <= 30.0
    and sketch.bundles[0].line.points.all(
      at => (at - point(400.0, 300.0)).length() <= F64(radius) + 1.0
    )
}

test "two arcs of a circle gain no corner" (radius: Radius, opening: Opening, heading: Heading) {
  expect stays_round(radius, opening, heading)
}

test "a side may pass the corner, and one that stops over 20 pixels short makes none" {
  (x, y, is_sharp) = each((410.0, 312.0, true), (408.0, 292.0, true), (376.0, 308.0, false))
  var sketch = sketch_of([line(200.0, 300.0, x, 300.0), line(400.0, y, 400.0, 500.0)])
  expect merge_across(edit sketch, 370.0, 300.0, 400.0, 330.0) == :done
  expect (bluntness(sketch, path([(200.0, 300.0), (400.0, 300.0), (400.0, 500.0)])) <= 2.0)
    == is_sharp
}

test "shaky sides that stop short of a corner are merged in a sharp one" (elbow: Elbow, seed: u16) {
  stops = [Stop { short_by: 16, is_backward: false }, Stop { short_by: 8, is_backward: true }]
  wide = Elbow { ..elbow, turn: max(elbow.turn, 60), first: 150, second: 150 }
  (sides, shape) = sides_of(wide, stops)
  var sketch = sketch_of(sides.map(side => shaky(side, seed)))
  expect merge_along(edit sketch, Curve.through(flick_round(shape, stops), 1.0)) == :done
  expect bluntness(sketch, shape) <= 4.0
}

test "a box keeps the corners that were merged, when a side is split off again" {
  var sketch = sketch_of(rough_box())
  for (x, y) in [(500.0, 200.0), (500.0, 400.0), (300.0, 400.0)] {
    inward = (point(400.0, 300.0) - point(x, y)) * 0.3
    expect merge_across(edit sketch, x + inward.x, y, x, y + inward.y) == :done
  }

  shape = [point(288.0, 200.0)] + clean_box()[1..4]
  expect bluntness(sketch, shape + [point(300.0, 212.0)]) <= 2.0
  expect sketch.split(0, [3])
  expect bluntness_of(sketch.bundles[0].line, shape[..3] + [point(288.0, 400.0)]) <= 2.0
}
