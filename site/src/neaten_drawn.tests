// Neaten as I draw: what a stroke does to the ends of its own line.
import random
import ./example
import ./geometry { Point, point, snapped }
import ./helpers/inks { all_ink, ink_of, is_brushed, look_like, lowest }
import ./helpers/ruler { gap_to }
import ./helpers/scenes { clean_box, dome, feet, posts, rough_box, sun_and_horizon }
import ./helpers/shapes { line, path }
import ./helpers/sketches { draw_neatly, drawn_neatly, groups, sketch_of, trim_across }
import ./neaten { neaten }
import ./sketch { Sketch }

test "a post within reach of the ground ends on it as soon as it's drawn" {
  var sketch = drawn_neatly(posts()[..1])
  for i, foot in [400, 400, 370, 430] {
    draw_neatly(edit sketch, posts()[i + 1])
    expect lowest(ink_of(sketch, i + 1)) == foot
  }

  expect sketch.bundles.map(bundle => bundle.is_untouched()) == [true, false, false, true, true]
  expect neaten(edit sketch) == 0
}

test "posts stay as they are when the ground is drawn after them, or is moved" {
  traces = posts()[1..].list() + [posts()[0]]
  expect drawn_neatly(traces) == sketch_of(traces)

  var sketch = drawn_neatly(posts())
  draw_neatly(edit sketch, line(200.0, 408.0, 700.0, 408.0))
  expect groups(sketch)[0] == [0, 5] and feet(sketch) == [400, 400, 370, 430]
}

test "lifted ground is no junction for a new post" {
  var sketch = sketch_of(posts()[..1])
  sketch.set_lifted(0, true)
  for post in posts()[1..] { draw_neatly(edit sketch, post) }
  expect feet(sketch) == [390, 415, 370, 430]
}

test "a post that's gone over is mended again, and the brush doesn't poke through the ground" {
  (first, second) = (each(390.0, 412.0), each(390.0, 412.0))
  sketch =
    drawn_neatly([posts()[0], line(225.0, 250.0, 225.0, first), line(225.0, 250.0, 225.0, second)])
  expect groups(sketch) == [[0], [1, 2]] and lowest(ink_of(sketch, 1)) == 400
  expect is_brushed(sketch, 12, point(225.0, 402.5))
    and not is_brushed(sketch, 12, point(225.0, 403.5))
}

test "a stroke's own two ends are cut back to each other, or meet at a corner" {
  (start, end) = each(((290.0, 200.0), (300.0, 190.0)), ((312.0, 200.0), (300.0, 215.0)))
  sketch = drawn_neatly([path([start, (500.0, 200.0), (500.0, 400.0), (300.0, 400.0), end])])
  expect look_like(all_ink(sketch), [clean_box()])
}

test "a new wall's top curves in to touch a circle" {
  sketch = drawn_neatly(dome()[..2])
  [wall] = ink_of(sketch, 1) else panic("A wall is one piece.")
  expect gap_to(ink_of(sketch, 0)[0], wall[0]) < 0.3 and sketch.bundles[0].is_untouched()
}

test "a line that was cut back is carried on by a stroke, with no hole" {
  var sketch = drawn_neatly([line(400.0, 200.0, 400.0, 400.0), line(200.0, 300.0, 412.0, 300.0)])
  expect look_like(ink_of(sketch, 1), [line(200.0, 300.0, 400.0, 300.0)])
  draw_neatly(edit sketch, line(340.0, 300.0, 600.0, 300.0))
  expect look_like(ink_of(sketch, 1), [line(200.0, 300.0, 600.0, 300.0)])
  expect groups(sketch) == [[0], [1, 2]]
}

test "an end that was put back is left alone when it's gone over" {
  (foot, flick) = each((390.0, 395.0), (415.0, 408.0))
  post = line(300.0, 250.0, 300.0, foot)
  var sketch = drawn_neatly([posts()[0], post])
  expect trim_across(edit sketch, 280.0, flick, 320.0, flick) == :done
  expect look_like(ink_of(sketch, 1), [post])
  draw_neatly(edit sketch, post)
  expect groups(sketch) == [[0], [1, 2]] and look_like(ink_of(sketch, 1), [post])
}

test "a horizon that's carried on to a post is still bare behind the sun" {
  var sketch = drawn_neatly(sun_and_horizon())
  expect trim_across(edit sketch, 400.0, 340.0, 400.0, 380.0) == :done
  draw_neatly(edit sketch, line(650.0, 250.0, 650.0, 450.0))
  draw_neatly(edit sketch, line(500.0, 360.0, 640.0, 360.0))
  expect look_like(
    ink_of(sketch, 1),
    [line(200.0, 360.0, 321.0, 360.0), line(479.0, 360.0, 650.0, 360.0)],
    within: 2.0,
  )
}

test "a corner that both lines stop short of is left for the button, which makes it sharp" {
  short_by = each(5.0, 15.0)
  sides = [line(200.0, 200.0, 400.0 - short_by, 200.0), line(400.0, 400.0, 400.0, 200.0 + short_by)]
  var sketch = drawn_neatly(sides)
  expect sketch == sketch_of(sides) and neaten(edit sketch) == 2
  expect look_like(all_ink(sketch), [path([(200.0, 200.0), (400.0, 200.0), (400.0, 400.0)])])
}

test "one press finishes a rough box, in whatever order its sides were drawn" {
  (first, stride) = (each(0..4), each(1, 3))
  var sketch = drawn_neatly(List.filled_by(4, i => rough_box()[(first + i * stride) % 4]))
  _ = neaten(edit sketch)
  expect look_like(all_ink(sketch), [clean_box()])
}

test "a new line crosses the whole gap to an end that faces it, which stays" {
  y = each(300.0, 304.0)
  earlier = line(200.0, 300.0, 394.0, 300.0)
  var sketch = drawn_neatly([earlier, line(410.0, y, 600.0, y)])
  expect sketch.bundles.size == 2 and sketch.bundles[0] == sketch_of([earlier]).bundles[0]
  expect look_like(ink_of(sketch, 1), [path([(394.0, 300.0), (410.0, y), (600.0, y)])], within: 0.7)
  expect gap_to(ink_of(sketch, 1)[0], point(394.0, 300.0)) < 0.02 and neaten(edit sketch) == 0
}

test "a gap or a corner that the button closed is still closed when one side is gone over" {
  (side, again) = each(
    (line(600.0, 200.0, 406.0, 200.0), line(600.0, 202.0, 406.0, 202.0)),
    (line(400.0, 400.0, 400.0, 215.0), line(402.0, 400.0, 402.0, 215.0)),
    (line(400.0, 400.0, 400.0, 215.0), line(398.0, 400.0, 398.0, 215.0)),
  )
  var sketch = sketch_of([line(200.0, 200.0, 394.0, 200.0), side])
  expect neaten(edit sketch) == 2
  draw_neatly(edit sketch, again)
  [ink] = ink_of(sketch, 1) else panic("A side is one piece.")
  expect groups(sketch) == [[0], [1, 2]] and gap_to(ink_of(sketch, 0)[0], ink[ink.size - 1]) < 0.5
}

test "a new line stops at an end that only just touches it, and isn't cut away from that" {
  var sketch = Sketch(eagerness: 0)
  for trace in [line(195.0, 300.0, 195.0, 500.0), line(203.0, 500.0, 203.0, 401.5)] {
    sketch.draw(trace, 1.0)
  }

  draw_neatly(edit sketch, line(0.0, 400.0, each(214.0, 207.0), 400.0))
  [ground] = ink_of(sketch, 2) else panic("The ground is one piece.")
  expect look_like([ground], [line(0.0, 400.0, 203.0, 400.0)], within: 1.6)
  expect gap_to(ground, point(203.0, 401.5)) < 0.02
}

test "an end is carried straight on to a line, and not aside to its tip" {
  lean = each(-1.0, 0.0, 1.0)
  slope = line(200.0 + 100.0 * lean, 500.0, 200.0 - 1.5 * lean, 398.5)
  sketch = drawn_neatly([slope, line(0.0, 400.0, 190.0, 400.0)])
  expect look_like(ink_of(sketch, 1), [line(0.0, 400.0, 200.0, 400.0)], within: 0.4)
}

test "a cut end is inked again once short strokes take it out of reach, and leaves no hole" {
  var sketch = drawn_neatly([line(400.0, 200.0, 400.0, 400.0), line(200.0, 300.0, 412.0, 300.0)])
  for (from, to, inked_to) in [
    (385.0, 418.0, 400.0), (406.0, 424.0, 424.0), (410.0, 450.0, 450.0),
  ] {
    draw_neatly(edit sketch, line(from, 300.0, to, 300.0))
    expect sketch.bundles.size == 2
    expect look_like(ink_of(sketch, 1), [line(200.0, 300.0, inked_to, 300.0)])
  }
}

test "a post that's gone over follows the ground up, though that leaves over a reach bare" {
  post = line(400.0, 250.0, 400.0, 418.0)
  var sketch = drawn_neatly([posts()[0], post, line(200.0, 392.0, 700.0, 392.0), post])
  expect lowest(ink_of(sketch, 1)) == 395
  draw_neatly(edit sketch, line(400.0, 405.0, 400.0, 480.0))
  expect look_like(ink_of(sketch, 1), [line(400.0, 250.0, 400.0, 480.0)])
}

test "a longer end that was trimmed stays bare when its line is carried on" {
  var sketch = drawn_neatly([posts()[0], posts()[4]])
  expect trim_across(edit sketch, 580.0, 420.0, 620.0, 420.0) == :done
  draw_neatly(edit sketch, line(600.0, 414.0, 600.0, 500.0))
  expect look_like(ink_of(sketch, 1), [
    line(600.0, 250.0, 600.0, 400.0), line(600.0, 430.0, 600.0, 500.0),
  ])
}

fn leaves_no_hole(traces: [List<Point>]) -> Bool {
  var sketch = Sketch()
  for id, trace in traces {
    draw_neatly(edit sketch, trace)
    if ink_of(sketch, id).size != 1 { return false }
  }

  true
}

test "a line that's feathered across others never gets a hole" (seed: u16) {
  set_time_limit(120s)
  var dice = random.new(seed), to = 0.0
  (longest, lean) = (25.0 + 50.0 * dice.float(), 30.0 * dice.float())
  var traces = [20.0, 90.0, 160.0].list().map(x => line(x - lean, -30.0, x + lean, 30.0))
  while to < 200.0 {
    length = longest * (0.5 + dice.float() / 2.0)
    to += 0.6 * length * dice.float()
    traces.push(line(to - length, 5.0 * dice.float(), to, 5.0 * dice.float()).map(snapped))
  }

  expect leaves_no_hole(traces)
}

test "nor does any line of the example" {
  set_time_limit(120s)
  expect leaves_no_hole(example.traces())
}

test "a short line doesn't cross a gap to a whisker, though its junction is far off" {
  var sketch = sketch_of([line(300.0, 300.0, 500.0, 300.0), line(482.0, 297.0, 482.0, 303.0)])
  earlier = copy sketch.bundles
  sketch.draw(line(520.0, 302.0, 504.0, 302.0), 0.25)

  // This looks at every line, however far off.
  expected = last_mended(sketch.inkings())
  neaten_drawn(edit sketch, earlier)
  expect sketch.bundles[2].finish.value == expected and expected.is_plain()
}
