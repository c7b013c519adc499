import ./geometry { Point }
import ./helpers/generated { Deeds, sketch_after }
import ./helpers/scenes { sunset }
import ./helpers/shapes { arc, branch, curve, diameter, furthest, level, line, miss, path }
import ./helpers/sketches { groups, sketch_of }
import ./pen { Pen }

fn downward(x: F64) -> Curve { curve(line(x, -50.0, x, 350.0)) }

test "a flick across two lines merges them, and leaves a third alone" {
  var sketch = sketch_of([level(0.0), level(500.0), level(31.0)])
  expect merge_along(edit sketch, downward(200.0)) == :done
  expect groups(sketch) == [[0, 2], [1]]
  expect furthest(sketch.bundles[0].line, level(20.0)) < 0.1
}

test "a flick over a gap joins two lines end to end" {
  var sketch = sketch_of([line(0.0, 0.0, 200.0, 0.0), line(430.0, 0.0, 230.0, 0.0)])
  expect merge_along(edit sketch, curve(line(180.0, 0.0, 250.0, 0.0))) == :done
  expect sketch.bundles[0].line.length().is_near(430.0, 0.1)
}

test "lines that meet at a corner merge into one with a corner" {
  var sketch = sketch_of([line(0.0, 0.0, 200.0, 0.0), line(200.0, 0.0, 200.0, 150.0)])
  expect merge_along(edit sketch, curve(line(150.0, -10.0, 210.0, 50.0))) == :done
  expect furthest(sketch.bundles[0].line, path([(0.0, 0.0), (200.0, 0.0), (200.0, 150.0)])) < 1.5
  expect miss(sketch.bundles[0].line, 200.0, 150.0) < 0.1
}

fn refusal_of(a: List<Point>, b: List<Point>) -> Outcome {
  var sketch = sketch_of([a, b])
  outcome = merge_along(edit sketch, curve(a + b))
  if sketch != sketch_of([a, b]) { panic("The sketch was changed.") }
  outcome
}

test "a crossing, a fork and a T can't be merged, and nor can lines that are far apart" {
  expect refusal_of(diameter(200.0, 0.0), diameter(200.0, 70.0)) == :refused(:would_clash)
  expect refusal_of(branch(200.0, 0.0, -20.0), branch(200.0, 0.0, 20.0)) == :refused(:would_clash)
  expect refusal_of(level(0.0), line(200.0, 0.0, 200.0, 200.0)) == :refused(:would_clash)
  expect refusal_of(level(0.0), level(200.0)) == :refused(:too_far)
}

test "a line that's in the way doesn't stop a merge" {
  var sketch = sketch_of([level(0.0), level(30.0), line(100.0, -100.0, 300.0, 100.0)])
  expect merge_along(edit sketch, downward(170.0)) == :done
  expect groups(sketch) == [[0, 1], [2]]
}

test "a flick that touches one line or none merges nothing" {
  var sketch = sketch_of([level(0.0)])
  expect merge_along(edit sketch, downward(200.0)) == :missed
  expect merge_along(edit sketch, downward(900.0)) == :missed
}

test "a merge outlasts the slider" {
  var sketch = sketch_of([level(0.0), level(31.0)])
  _ = merge_along(edit sketch, downward(200.0))
  sketch.regather(0)
  expect groups(sketch) == [[0, 1]]
}

fn split_groups(traces: [List<Point>], flick: Curve) -> List<List<Int>> {
  var sketch = sketch_of(traces)
  if sketch.bundles.size != 1 or not split_along(edit sketch, flick) { return [] }
  groups(sketch)
}

test "a flick across long tries parts them at the widest gap" {
  tries = [0.0, 13.0, 2.0, 15.0, -1.0].map(level)
  expect split_groups(tries, downward(200.0)) == [[0, 2, 4], [1, 3]]
}

test "a flick between tries parts them there, even at a narrow gap" {
  tries = [0.0, 13.0, 4.0].map(level)
  expect split_groups(tries, curve(line(150.0, 2.0, 250.0, 2.0))) == [[0], [1, 2]]
}

test "a flick across a chain of short strokes cuts the line there" {
  chain = List.filled_by(6, i => line(F64(i) * 60.0, 0.0, F64(i) * 60.0 + 90.0, 0.0))
  expect split_groups(chain, downward(135.0)) == [[0, 1], [2, 3, 4, 5]]
}

test "a flick across a ring of arcs parts it into halves" {
  ring = [0.0, 90.0, 180.0, 270.0].map(from => arc(100.0, from - 15.0, from + 105.0))
  expect split_groups(ring, curve(line(480.0, 300.0, 520.0, 300.0))) == [[0, 1], [2, 3]]
}

test "two tries that are exactly alike can be parted" {
  expect split_groups([level(0.0), level(0.0)], downward(200.0)) == [[0], [1]]
}

test "a line that was merged from far apart is split where the flick goes" {
  var sketch = sketch_of([0.0, 10.0, 55.0].map(level))
  expect merge_along(edit sketch, downward(200.0)) == :done
  expect split_along(edit sketch, curve(path([
    (100.0, -30.0), (100.0, 34.0), (150.0, 2.0), (400.0, 2.0),
  ])))
  expect groups(sketch) == [[0], [1, 2]]
}

test "a single stroke can't be split" { expect split_groups([level(0.0)], downward(200.0)) == [] }

test "neither the slider nor a stroke between them undoes a split" {
  var sketch = sketch_of([level(0.0), level(10.0)])
  expect split_along(edit sketch, downward(200.0))
  sketch.regather(10)
  sketch.draw(level(7.0), 1.0)
  expect groups(sketch) == [[0], [1, 2]]
  expect merge_along(edit sketch, downward(200.0)) == :done
  expect groups(sketch) == [[0, 1, 2]]
}

test "a lifted line keeps its strokes, takes no new ones, and can be inked again" {
  var sketch = sketch_of([level(0.0), level(4.0)])
  expect lift_along(edit sketch, downward(200.0))
  expect sketch.inked().is_empty()
  sketch.draw(line(0.0, 2.0, 100.0, 2.0), 1.0)
  sketch.regather(10)
  expect merge_along(edit sketch, downward(50.0)) == :missed
  expect not split_along(edit sketch, downward(200.0))
  expect groups(sketch) == [[0, 1], [2]]
  expect lift_along(edit sketch, downward(200.0))
  expect sketch.inked().size == 2
}

test "a flick that lifts one line doesn't bring back another" {
  var sketch = sketch_of([level(0.0), level(100.0)])
  expect lift_along(edit sketch, curve(path([(200.0, 0.0)])))
  expect lift_along(edit sketch, downward(200.0))
  expect sketch.inked().is_empty()
}

test "a flick across a bare stretch lifts the whole of its line, and no other" {
  var sketch = sunset()
  expect lift_along(edit sketch, curve(line(400.0, 340.0, 400.0, 380.0)))
  expect sketch.bundles[0] == sunset().bundles[0] and sketch.bundles[1].status == :lifted
}

test "the slider leaves alone a line that was lifted and inked again" {
  var sketch = sketch_of([300.0, 312.0].map(y => line(200.0, y, 600.0, y)))
  (flicks, heights) = each((2, [308.0].list()), (0, [300.0, 312.0].list()))
  for _ in 0..flicks {
    expect lift_along(edit sketch, curve(line(400.0, 280.0, 400.0, 330.0)))
  }

  sketch.regather(0)
  expect sketch.inked().size == heights.size
  for i, y in heights {
    expect furthest(sketch.bundles[i].line, line(200.0, y, 600.0, y)) < 0.5
  }
}

test "any strokes and flicks leave every stroke in a bundle that has a real line" (deeds: Deeds) {
  sketch = sketch_after(deeds)
  drawn = 3 + deeds.count(deed => deed.move == :draw)
  expect groups(sketch).flat_map(ids => ids).sorted() == List.filled_by(drawn, id => id)
  for bundle in sketch.bundles { expect not Pen {}.path(bundle.line).contains("NaN") }
}

test "a flick on a lifted line's ghost inks it again" {
  var sketch = sketch_of([level(0.0), level(17.0)])
  expect lift_along(edit sketch, downward(200.0)) and sketch.inked().is_empty()
  expect lift_along(edit sketch, curve(line(200.0, -30.0, 200.0, 1.0)))
  expect sketch.inked().size == 1
}

test "a tap anywhere on any ghost of a lifted line inks it again" (
  deeds: Deeds,
  pick: u8,
  spot: u8,
) {
  var sketch = sketch_after(deeds)
  for at in 0..sketch.bundles.size { sketch.set_lifted(at, true) }
  stroke = sketch.strokes[Int(pick) % sketch.strokes.size]
  _ = lift_along(edit sketch, curve([stroke.trace[Int(spot) % stroke.trace.size]]))
  expect sketch.inked().any(bundle => bundle.strokes.any(other => other.id == stroke.id))
}
