import ./geometry { point }
import ./helpers/inks { all_ink, ink_of, is_brushed, look_like }
import ./helpers/ruler { gap_to }
import ./helpers/scenes { clean_box, dome, feet, neat_posts, posts, rough_box, sunset }
import ./helpers/shapes { line, path, polar }
import ./helpers/sketches { groups, sketch_of, trim_across }
import ./pen { Weight }

// How many ends the first press changes. A second one has to change nothing.
fn pressed(edit sketch: Sketch) -> Int {
  changed = neaten(edit sketch)
  var again = copy sketch
  if neaten(edit again) != 0 or again != sketch { panic("A second press changed something.") }
  changed
}

test "the posts that are within reach of the ground end on it, whichever way they were drawn" {
  is_upward = each(false, true)
  var sketch = sketch_of(posts().map(trace => if is_upward { trace.reversed() } else { trace }))
  expect pressed(edit sketch) == 2 and feet(sketch) == [400, 400, 370, 430]
  expect [0, 3, 4].all(id => sketch.bundles[id].is_untouched())
}

test "lifted ground is no junction" {
  var sketch = sketch_of(posts())
  sketch.set_lifted(0, true)
  expect pressed(edit sketch) == 0
}

test "a dot is a junction, and an end is cut back to it" {
  var sketch = sketch_of([line(200.0, 300.0, 600.0, 300.0), [point(585.0, 300.0)]])
  expect pressed(edit sketch) == 1
  expect look_like(ink_of(sketch, 0), [line(200.0, 300.0, 585.0, 300.0)])
}

fn post_on_ground(top: F64, foot: F64, grain: F64) -> Sketch {
  var sketch = sketch_of([posts()[0]])
  sketch.draw(line(450.0, top, 450.0, foot), grain)
  sketch
}

test "an end's reach is 20 pixels at its own zoom, and at most a quarter of its line" {
  (length, grain, reach) =
    each((150.0, 1.0, 20.0), (150.0, 0.25, 5.0), (400.0, 3.0, 60.0), (40.0, 1.0, 10.0))
  for (miss, changed) in [(reach, 1), (-reach, 1), (reach + 0.7, 0), (-reach - 0.7, 0), (0.0, 0)] {
    var sketch = post_on_ground(400.0 + miss - length, 400.0 + miss, grain)
    expect pressed(edit sketch) == changed
  }
}

test "an end is cut back to the nearest junction, though it could be carried on to another" {
  var sketch = sketch_of([line(0.0, 0.0, 0.0, 200.0)])
  sketch.regather(0)
  for y in [183.0, 194.0, 205.0] { sketch.draw(line(-100.0, y, 100.0, y), 1.0) }
  expect pressed(edit sketch) == 1 and look_like(ink_of(sketch, 0), [line(0.0, 0.0, 0.0, 194.0)])
}

test "a stroke that crosses itself has both ends cut back" {
  corners = [(500.0, 200.0), (500.0, 400.0), (300.0, 400.0)]
  var sketch = sketch_of([path([(290.0, 200.0)] + corners + [(300.0, 190.0)])])
  expect pressed(edit sketch) == 2
  expect look_like(ink_of(sketch, 0), [path([(300.0, 200.0)] + corners + [(300.0, 200.0)])])
}

test "when the ground moves, the posts stay until they're neatened again" {
  var sketch = neat_posts()
  standing = sketch.bundles[1..].list()
  sketch.draw(line(200.0, 408.0, 700.0, 408.0), 1.0)
  expect groups(sketch)[0] == [0, 5] and sketch.bundles[..4] == standing
  expect pressed(edit sketch) == 2 and feet(sketch) == [405, 405, 370, 430]
}

test "an end can't creep on after ground that keeps moving away" {
  var sketch = neat_posts()
  for y in [408.0, 416.0] {
    sketch.draw(line(200.0, y, 700.0, y), 1.0)
    _ = pressed(edit sketch)
  }

  expect feet(sketch) == [405, 411, 370, 411]
}

test "the edge of a bare stretch is cut back, but never carried on into it" {
  var sketch = sunset()
  sketch.set_lifted(0, true)
  for x in [312.0, 468.0] { sketch.draw(line(x, 250.0, x, 470.0), 1.0) }
  expect pressed(edit sketch) == 1
  expect look_like(ink_of(sketch, 1), [
    line(200.0, 360.0, 312.0, 360.0), line(478.0, 360.0, 600.0, 360.0),
  ])
  expect trim_across(edit sketch, 400.0, 340.0, 400.0, 380.0) == :done
  expect sketch.bundles[1].is_untouched()
}

test "a stroke over a neatened line leaves its whisker bare, and its tail to be added again" {
  var sketch = neat_posts()
  for x in [302.0, 402.0] { sketch.draw(line(x, 260.0, x, 340.0), 1.0) }
  expect feet(sketch) == [390, 400, 370, 430]
  expect pressed(edit sketch) == 1 and feet(sketch) == [400, 400, 370, 430]
}

test "one press makes a box of four rough sides, in whatever order and way they were drawn" {
  (first, stride, is_backward) = (each(0..4), each(1, 3), each(false, true))
  sides = List.filled_by(4, i => rough_box()[(first + i * stride) % 4])
  var sketch = sketch_of(sides.map(side => if is_backward { side.reversed() } else { side }))
  expect pressed(edit sketch) == 8 and look_like(all_ink(sketch), [clean_box()], within: 0.05)
  expect groups(sketch) == [[0], [1], [2], [3]]
}

test "a small cross and hatching are left alone" {
  var sketch = Sketch(eagerness: 0)
  sketch.draw(line(385.0, 300.0, 415.0, 300.0), 1.0)
  sketch.draw(line(400.0, 285.0, 400.0, 315.0), 1.0)
  for x in [500.0, 509.0, 518.0, 527.0] { sketch.draw(line(x, 250.0, x, 350.0), 1.0) }
  expect sketch.bundles.size == 6 and pressed(edit sketch) == 0
}

type Lean = Int where -1 <= it <= 1
type Stagger = Int where -20 <= it <= 20
type Hatching = List<(Lean, Stagger, Stagger, Bool)> where it.size <= 8

test "hatching that's ragged is left alone" (strokes: Hatching) {
  var sketch = Sketch(eagerness: 0)
  for i, (lean, top, bottom, is_upward) in strokes {
    x = 9.0 * F64(i)
    trace = line(x - F64(lean), F64(top), x + F64(lean), 100.0 + F64(bottom))
    sketch.draw(if is_upward { trace.reversed() } else { trace }, 1.0)
  }

  expect pressed(edit sketch) == 0
}

test "two ends that face each other each come halfway, and are still two lines" {
  y = each(300.0, 304.0)
  var sketch = sketch_of([line(200.0, 300.0, 394.0, 300.0), line(406.0, y, 600.0, y)])
  expect pressed(edit sketch) == 2 and sketch.inked().size == 2
  expect look_like(
    all_ink(sketch),
    [path([(200.0, 300.0), (394.0, 300.0), (406.0, y), (600.0, y)])],
    within: 0.7,
  )
  expect gap_to(ink_of(sketch, 0)[0], ink_of(sketch, 1)[0][0]) < 0.02
}

test "ends meet across a gap within reach, or at a corner of over 30 degrees that each can reach" {
  (turn, short_by, changed) = each(
    (0.0, 10.0, 2),
    (0.0, 11.0, 0),
    (25.0, 15.0, 0),
    (35.0, 15.0, 2),
    (90.0, 20.0, 2),
    (90.0, 21.0, 0),
  )
  var sketch =
    sketch_of([180.0, turn].map(angle => [polar(200.0, angle), polar(short_by, angle)].list()))
  expect pressed(edit sketch) == changed
}

test "a line's own two ends can meet at a corner" {
  corners = [(500.0, 200.0), (500.0, 400.0), (300.0, 400.0)]
  var sketch = sketch_of([path([(312.0, 200.0)] + corners + [(300.0, 215.0)])])
  expect pressed(edit sketch) == 2 and look_like(all_ink(sketch), [clean_box()])
}

test "the top of each wall curves in to touch a circle, and nothing else moves" {
  var sketch = sketch_of(dome())
  expect pressed(edit sketch) == 2 and sketch.bundles[0].is_untouched()
  for (id, x) in [(1, 335.0), (2, 465.0)] {
    [wall] = ink_of(sketch, id) else panic("A wall is one piece.")
    expect gap_to(ink_of(sketch, 0)[0], wall[0]) < 0.3
    expect wall.all(at => at.y < 272.0 or (at.x - x).abs() < 0.3)
  }
}

test "an end curves in to a line that's within half its reach, and parts from it by over 14 degrees" {
  (angle, gap, changed) = each((20.0, 9.5, 1), (20.0, 10.5, 0), (16.0, 8.0, 1), (13.0, 8.0, 0))
  slope = [polar(0.0, 0.0), polar(200.0, angle)].list()
  var sketch = Sketch(eagerness: 0)
  for trace in [line(100.0, 300.0 - gap, 800.0, 300.0 - gap), slope] { sketch.draw(trace, 1.0) }
  expect pressed(edit sketch) == changed
}

test "an end that only just touches a line isn't cut away from it, and nor is that line" {
  var sketch = Sketch(eagerness: 0)
  for trace in [
    line(0.0, 200.0, 0.0, 398.5), line(-100.0, 400.0, 210.0, 400.0),
    line(-100.0, 388.0, 100.0, 388.0), line(195.0, 300.0, 195.0, 500.0),
    line(203.0, 500.0, 203.0, 401.5),
  ] {
    sketch.draw(trace, 1.0)
  }

  _ = pressed(edit sketch)
  expect look_like(ink_of(sketch, 0), [line(0.0, 200.0, 0.0, 400.0)])
  expect look_like(ink_of(sketch, 1), [line(-100.0, 400.0, 203.0, 400.0)])
}

test "the brush keeps its body into a junction, and doesn't poke through a thinner line" {
  (foot, is_trimmed) = each((390.0, false), (412.0, false), (440.0, true))
  var sketch = sketch_of([posts()[0], line(225.0, 250.0, 225.0, foot)])
  if is_trimmed {
    _ = trim_across(edit sketch, 210.0, 420.0, 240.0, 420.0)
  } else {
    _ = pressed(edit sketch)
  }

  // The post is 12 wide, and the ground only 6, as it tapers.
  for y in [340.0, 390.0, 396.0, 399.5] {
    for x in [219.5, 225.0, 230.5] { expect is_brushed(sketch, 12, point(x, y)) }
  }

  expect is_brushed(sketch, 12, point(225.0, 402.5))
    and not is_brushed(sketch, 12, point(225.0, 403.5))
}

test "the brush leaves no gap or notch in a box's corners, and no whisker, at any weight" (
  weight: Weight,
) {
  var sketch = sketch_of(rough_box())
  _ = neaten(edit sketch)
  for corner in clean_box()[..4] {
    out = (corner - point(400.0, 300.0)) / 100.0
    for way in [point(-out.x, 0.0), point(0.0, -out.y)] {
      for step in 0..30 {
        expect is_brushed(sketch, weight, corner + way * F64(step) + out * 0.01)
      }

      expect not is_brushed(sketch, weight, corner - way * (0.55 * F64(weight)))
    }

    expect is_brushed(sketch, weight, corner + out * (0.27 * F64(weight)))
  }
}
