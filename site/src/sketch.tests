import ./geometry { point }
import ./helpers/inks { keeps_to_strokes }
import ./helpers/shapes { arc, branch, diameter, furthest, level, line }
import ./helpers/sketches { groups, sketch_of }

test "tries at one line are one bundle, and a line further off is another" {
  expect groups(sketch_of([level(0.0), level(100.0), level(8.0), level(-5.0)])) == [[0, 2, 3], [1]]
}

test "the tries at two lines that cross go to their own lines" {
  sketch = sketch_of([0.0, 40.0, 2.0, 38.0, -2.0, 43.0].map(angle => diameter(300.0, angle)))
  expect groups(sketch) == [[0, 2, 4], [1, 3, 5]]
}

test "a stroke along the stem of a fork joins one branch, and the fork stays" {
  stem = line(210.0, 300.0, 390.0, 300.0)
  sketch = sketch_of([branch(200.0, 0.0, -25.0), branch(200.0, 0.0, 25.0), stem])
  expect groups(sketch) is [[0, 2], [1]] | [[0], [1, 2]]
}

test "a fork that's built up from short strokes stays a fork" {
  var traces = List<List<Point>>()
  for i in 0..12 {
    traces.push(line(100.0 + F64(i) * 45.0, 200.0, 180.0 + F64(i) * 45.0, 200.0))
  }

  for i in 0..6 {
    traces.push(arc(100.0, 260.0 + F64(i) * 20.0, 300.0 + F64(i) * 20.0))
  }

  sketch = sketch_of(traces)
  expect sketch.bundles.size == 2
  for bundle in sketch.bundles {
    for stroke in bundle.strokes { expect furthest(stroke.gist, bundle.line.points) < 16.0 }
  }
}

test "a stroke that spans the gap between two bundles makes them one" {
  halves = [line(0.0, 0.0, 150.0, 0.0), line(250.0, 0.0, 400.0, 0.0)]
  expect groups(sketch_of(halves)) == [[0], [1]]
  sketch = sketch_of(halves + [line(100.0, 0.0, 300.0, 0.0)])
  expect groups(sketch) == [[0, 1, 2]]
  expect sketch.bundles[0].line.length().is_near(400.0, 0.1)
}

test "a stroke between two lines joins the nearer" {
  expect groups(sketch_of([level(0.0), level(30.0), level(17.0)])) == [[0], [1, 2]]
  expect groups(sketch_of([level(0.0), level(30.0), level(13.0)])) == [[0, 2], [1]]
}

test "a tap is kept, as a dot of its own" {
  expect groups(sketch_of([level(0.0), [point(200.0, 0.0)]])) == [[0], [1]]
}

test "eagerness sets how far apart two tries can be" {
  var sketch = sketch_of([level(0.0), level(10.0), level(200.0), level(226.0)])
  expect groups(sketch) == [[0, 1], [2], [3]]
  sketch.regather(0)
  expect groups(sketch) == [[0], [1], [2], [3]]
  sketch.regather(10)
  expect groups(sketch) == [[0, 1], [2, 3]]
}

type Turn = Int where 20 <= it <= 110
type Jitter = Int where -6 <= it <= 6
data Try { is_turning: Bool, shift: Jitter }
type Tries = List<Try> where it.size <= 8

// Tries at two shapes, in any order, must never share a bundle.
fn stay_apart(straight: [Point], turning: [Point], tries: [Try], eagerness: Eagerness) -> Bool {
  var sketch = Sketch()
  sketch.regather(eagerness)
  for each in tries {
    shape = if each.is_turning { turning } else { straight }
    sketch.draw(shape.map(at => at + point(0.0, F64(each.shift))), 1.0)
  }

  groups(sketch).all(ids => ids.all(id => tries[id].is_turning == tries[ids[0]].is_turning))
}

test "no eagerness closes a fork" (tries: Tries, turn: Turn, eagerness: Eagerness) {
  expect stay_apart(branch(200.0, 0.0, 0.0), branch(200.0, 0.0, F64(turn)), tries, eagerness)
}

test "no eagerness joins strokes that cross" (tries: Tries, turn: Turn, eagerness: Eagerness) {
  expect stay_apart(diameter(300.0, 0.0), diameter(300.0, F64(turn)), tries, eagerness)
}

test "two long contours that are a finger's width apart stay two" {
  expect groups(sketch_of([arc(260.0, 0.0, 350.0), arc(295.0, 0.0, 350.0)])) == [[0], [1]]
}

type Sweep = Int where -200 <= it <= 200
data Scrawl { x: u8, y: u8, heading: u8, length: u8, sweep: Sweep }
type Scrawls = List<Scrawl> where it.size <= 12

// An arc of any length and bend, on so small a patch of paper that it's likely to meet others.
fn Scrawl.trace(self) -> List<Point> {
  var trace: List<Point> = [point(F64(@x) / 4.0, F64(@y) / 4.0)]
  for i in 0..30 {
    angle = (F64(@heading) + F64(@sweep * i) / 30.0).to_radians()
    trace.push(trace[i] + point(angle.cos(), angle.sin()) * (F64(@length) / 20.0))
  }

  trace
}

test "strokes that share a few pixels and then curl apart keep their own lines" {
  curling = [
    Scrawl { x: 238, y: 232, heading: 54, length: 125, sweep: 51 },
    Scrawl { x: 152, y: 154, heading: 48, length: 125, sweep: 177 },
  ]
  arriving = [
    Scrawl { x: 0, y: 132, heading: 19, length: 56, sweep: 16 },
    Scrawl { x: 9, y: 0, heading: 116, length: 56, sweep: -127 },
  ]
  for pair in [curling, arriving] {
    expect sketch_of(pair.map(each => each.trace())).bundles.size == 2
  }
}

// If a stroke were swallowed by a line that goes somewhere else, it would be as good as lost.
test "the ink passes near every part of every stroke" (scrawls: Scrawls, eagerness: Eagerness) {
  var sketch = Sketch(eagerness: eagerness)
  for scrawl in scrawls { sketch.draw(scrawl.trace(), 1.0) }
  expect sketch.bundles.all(keeps_to_strokes)
}

test "strokes between the arms of a fork don't close it" {
  arms = [branch(200.0, 0.0, -7.0), branch(200.0, 0.0, 7.0)]
  var sketch = sketch_of(arms)
  expect sketch.bundles.size == 2
  for _ in 0..3 { sketch.draw(branch(200.0, 0.0, 0.0), 1.0) }
  expect sketch.home_of(0) != sketch.home_of(1)
}
