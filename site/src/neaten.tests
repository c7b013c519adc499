import ./scenes { ink_of, look_like, posts }
import ./shapes { line, path }
import ./sketch { groups, sketch_of }
import ./trim { sunset, trim_across }

pub fn neat_posts() -> Sketch {
  var sketch = sketch_of(posts())
  _ = neaten(edit sketch)
  sketch
}

// How far down each post goes, to the nearest pixel.
pub fn feet(sketch: Sketch) -> List<Int> {
  [1, 2, 3, 4].map(id => {
    (ink_of(sketch, id).flat_map(piece => piece.map(at => at.y)).max() else 0.0).round()
      .to_int_clamped()
  })
}

// How many ends the first press changes. A second one has to change nothing.
fn pressed(edit sketch: Sketch) -> Int {
  changed = neaten(edit sketch)
  var again = copy sketch
  if neaten(edit again) != 0 or again != sketch { panic("A second press changed something.") }
  changed
}

test "the posts that are within reach of the ground end on it, whichever way they were drawn" {
  is_upward = each(false, true)
  var sketch = sketch_of(posts().map(trace => if is_upward { trace.reversed() } else { trace }))
  expect pressed(edit sketch) == 2 and feet(sketch) == [400, 400, 370, 430]
  expect [0, 3, 4].all(id => sketch.bundles[id].is_untouched())
}

test "lifted ground is no junction" {
  var sketch = sketch_of(posts())
  sketch.set_lifted(0, true)
  expect pressed(edit sketch) == 0
}

fn post_on_ground(top: F64, foot: F64, grain: F64) -> Sketch {
  var sketch = sketch_of([posts()[0]])
  sketch.draw(line(450.0, top, 450.0, foot), grain)
  sketch
}

test "an end's reach is 20 pixels at its own zoom, and at most a quarter of its line" {
  (length, grain, reach) =
    each((150.0, 1.0, 20.0), (150.0, 0.25, 5.0), (400.0, 3.0, 60.0), (40.0, 1.0, 10.0))
  for (miss, changed) in [(reach, 1), (-reach, 1), (reach + 0.7, 0), (-reach - 0.7, 0), (0.0, 0)] {
    var sketch = post_on_ground(400.0 + miss - length, 400.0 + miss, grain)
    expect pressed(edit sketch) == changed
  }
}

test "an end is cut back to the nearest junction, though it could be carried on to another" {
  var sketch = sketch_of([line(0.0, 0.0, 0.0, 200.0)])
  sketch.regather(0)
  for y in [183.0, 194.0, 205.0] { sketch.draw(line(-100.0, y, 100.0, y), 1.0) }
  expect pressed(edit sketch) == 1 and look_like(ink_of(sketch, 0), [line(0.0, 0.0, 0.0, 194.0)])
}

test "a stroke that crosses itself has both ends cut back" {
  corners = [(500.0, 200.0), (500.0, 400.0), (300.0, 400.0)]
  var sketch = sketch_of([path([(290.0, 200.0)] + corners + [(300.0, 190.0)])])
  expect pressed(edit sketch) == 2
  expect look_like(ink_of(sketch, 0), [path([(300.0, 200.0)] + corners + [(300.0, 200.0)])])
}

test "when the ground moves, the posts stay until they're neatened again" {
  var sketch = neat_posts()
  standing = sketch.bundles[1..].list()
  sketch.draw(line(200.0, 408.0, 700.0, 408.0), 1.0)
  expect groups(sketch)[0] == [0, 5] and sketch.bundles[..4] == standing
  expect pressed(edit sketch) == 2 and feet(sketch) == [405, 405, 370, 430]
}

test "an end can't creep on after ground that keeps moving away" {
  var sketch = neat_posts()
  for y in [408.0, 416.0] {
    sketch.draw(line(200.0, y, 700.0, y), 1.0)
    _ = pressed(edit sketch)
  }

  expect feet(sketch) == [405, 411, 370, 411]
}

test "the edge of a bare stretch is cut back, but never carried on into it" {
  var sketch = sunset()
  sketch.set_lifted(0, true)
  for x in [312.0, 468.0] { sketch.draw(line(x, 250.0, x, 470.0), 1.0) }
  expect pressed(edit sketch) == 1
  expect look_like(ink_of(sketch, 1), [
    line(200.0, 360.0, 312.0, 360.0), line(478.0, 360.0, 600.0, 360.0),
  ])
  expect trim_across(edit sketch, 400.0, 340.0, 400.0, 380.0) == :done
  expect sketch.bundles[1].is_untouched()
}

test "a stroke over a neatened line leaves its whisker bare, and its tail to be added again" {
  var sketch = neat_posts()
  for x in [302.0, 402.0] { sketch.draw(line(x, 260.0, x, 340.0), 1.0) }
  expect feet(sketch) == [390, 400, 370, 430]
  expect pressed(edit sketch) == 1 and feet(sketch) == [400, 400, 370, 430]
}
