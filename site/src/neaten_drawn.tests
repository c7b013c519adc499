// Neaten as I draw: what a stroke does to the ends of its own line.
import random
import ./geometry { point, snapped }
import ./helpers/inks { all_ink, ink_of, is_brushed, look_like, lowest }
import ./helpers/ruler { gap_to }
import ./helpers/scenes { clean_box, dome, feet, posts, rough_box, sun_and_horizon }
import ./helpers/shapes { line, path, polar }
import ./helpers/sketches { draw_neatly, drawn_neatly, groups, sketch_of, trim_across }
import ./neaten { neaten }
import ./sketch { Sketch }

test "a post within reach of the ground ends on it as soon as it's drawn" {
  var sketch = drawn_neatly(posts()[..1])
  for i, foot in [400, 400, 370, 430] {
    draw_neatly(edit sketch, posts()[i + 1])
    expect lowest(ink_of(sketch, i + 1)) == foot
  }

  expect sketch.bundles.map(bundle => bundle.is_untouched()) == [true, false, false, true, true]
  expect neaten(edit sketch) == 0
}

test "posts stay as they are when the ground is drawn after them, or is moved" {
  traces = posts()[1..].list() + [posts()[0]]
  expect drawn_neatly(traces) == sketch_of(traces)

  var sketch = drawn_neatly(posts())
  draw_neatly(edit sketch, line(200.0, 408.0, 700.0, 408.0))
  expect groups(sketch)[0] == [0, 5] and feet(sketch) == [400, 400, 370, 430]
}

test "lifted ground is no junction for a new post" {
  var sketch = sketch_of(posts()[..1])
  sketch.set_lifted(0, true)
  for post in posts()[1..] { draw_neatly(edit sketch, post) }
  expect feet(sketch) == [390, 415, 370, 430]
}

test "a post that's gone over is mended again, and the brush doesn't poke through the ground" {
  (first, second) = (each(390.0, 412.0), each(390.0, 412.0))
  sketch =
    drawn_neatly([posts()[0], line(225.0, 250.0, 225.0, first), line(225.0, 250.0, 225.0, second)])
  expect groups(sketch) == [[0], [1, 2]] and lowest(ink_of(sketch, 1)) == 400
  expect is_brushed(sketch, 12, point(225.0, 402.5))
    and not is_brushed(sketch, 12, point(225.0, 403.5))
}

test "a stroke's own two ends are cut back to each other, or meet at a corner" {
  (start, end) = each(((290.0, 200.0), (300.0, 190.0)), ((312.0, 200.0), (300.0, 215.0)))
  sketch = drawn_neatly([path([start, (500.0, 200.0), (500.0, 400.0), (300.0, 400.0), end])])
  expect look_like(all_ink(sketch), [clean_box()])
}

test "a new wall's top curves in to touch a circle" {
  sketch = drawn_neatly(dome()[..2])
  [wall] = ink_of(sketch, 1) else panic("A wall is one piece.")
  expect gap_to(ink_of(sketch, 0)[0], wall[0]) < 0.3 and sketch.bundles[0].is_untouched()
}

test "an end that was put back is left alone when it's gone over" {
  (foot, flick) = each((390.0, 395.0), (415.0, 408.0))
  post = line(300.0, 250.0, 300.0, foot)
  var sketch = drawn_neatly([posts()[0], post])
  expect trim_across(edit sketch, 280.0, flick, 320.0, flick) == :done
  expect look_like(ink_of(sketch, 1), [post])
  draw_neatly(edit sketch, post)
  expect groups(sketch) == [[0], [1, 2]] and look_like(ink_of(sketch, 1), [post])
}

test "a horizon that's carried on to a post is still bare behind the sun" {
  var sketch = drawn_neatly(sun_and_horizon())
  expect trim_across(edit sketch, 400.0, 340.0, 400.0, 380.0) == :done
  draw_neatly(edit sketch, line(650.0, 250.0, 650.0, 450.0))
  draw_neatly(edit sketch, line(500.0, 360.0, 640.0, 360.0))
  expect look_like(
    ink_of(sketch, 1),
    [line(200.0, 360.0, 321.0, 360.0), line(479.0, 360.0, 650.0, 360.0)],
    within: 2.0,
  )
}

test "a corner that both lines stop short of is left for the button, which makes it sharp" {
  short_by = each(5.0, 15.0)
  sides = [line(200.0, 200.0, 400.0 - short_by, 200.0), line(400.0, 400.0, 400.0, 200.0 + short_by)]
  var sketch = drawn_neatly(sides)
  expect sketch == sketch_of(sides) and neaten(edit sketch) == 2
  expect look_like(all_ink(sketch), [path([(200.0, 200.0), (400.0, 200.0), (400.0, 400.0)])])
}

test "one press finishes a rough box, in whatever order its sides were drawn" {
  (first, stride) = (each(0..4), each(1, 3))
  var sketch = drawn_neatly(List.filled_by(4, i => rough_box()[(first + i * stride) % 4]))
  _ = neaten(edit sketch)
  expect look_like(all_ink(sketch), [clean_box()])
}

test "a new line crosses the whole gap to an end that faces it, which stays" {
  y = each(300.0, 304.0)
  earlier = line(200.0, 300.0, 394.0, 300.0)
  var sketch = drawn_neatly([earlier, line(410.0, y, 600.0, y)])
  expect sketch.bundles.size == 2 and sketch.bundles[0] == sketch_of([earlier]).bundles[0]
  expect look_like(ink_of(sketch, 1), [path([(394.0, 300.0), (410.0, y), (600.0, y)])], within: 0.7)
  expect gap_to(ink_of(sketch, 1)[0], point(394.0, 300.0)) < 0.02 and neaten(edit sketch) == 0
}

test "a gap or a corner that the button closed is still closed when one side is gone over" {
  (side, again) = each(
    (line(600.0, 200.0, 406.0, 200.0), line(600.0, 202.0, 406.0, 202.0)),
    (line(400.0, 400.0, 400.0, 215.0), line(402.0, 400.0, 402.0, 215.0)),
    (line(400.0, 400.0, 400.0, 215.0), line(398.0, 400.0, 398.0, 215.0)),
  )
  var sketch = sketch_of([line(200.0, 200.0, 394.0, 200.0), side])
  expect neaten(edit sketch) == 2
  draw_neatly(edit sketch, again)
  [ink] = ink_of(sketch, 1) else panic("A side is one piece.")
  expect groups(sketch) == [[0], [1, 2]] and gap_to(ink_of(sketch, 0)[0], ink[ink.size - 1]) < 0.5
}

test "a new line stops at an end that only just touches it, and isn't cut away from that" {
  var sketch = Sketch(eagerness: 0)
  for trace in [line(195.0, 300.0, 195.0, 500.0), line(203.0, 500.0, 203.0, 401.5)] {
    sketch.draw(trace, 1.0)
  }

  draw_neatly(edit sketch, line(0.0, 400.0, each(214.0, 207.0), 400.0))
  [ground] = ink_of(sketch, 2) else panic("The ground is one piece.")
  expect look_like([ground], [line(0.0, 400.0, 203.0, 400.0)], within: 1.6)
  expect gap_to(ground, point(203.0, 401.5)) < 0.02
}

test "an end is carried straight on to a line, and not aside to its tip" {
  lean = each(-1.0, 0.0, 1.0)
  slope = line(200.0 + 100.0 * lean, 500.0, 200.0 - 1.5 * lean, 398.5)
  sketch = drawn_neatly([slope, line(0.0, 400.0, 190.0, 400.0)])
  expect look_like(ink_of(sketch, 1), [line(0.0, 400.0, 200.0, 400.0)], within: 0.4)
}

test "a short line doesn't cross a gap to a whisker, though its junction is far off" {
  var sketch = sketch_of([line(300.0, 300.0, 500.0, 300.0), line(482.0, 297.0, 482.0, 303.0)])
  earlier = copy sketch.bundles
  sketch.draw(line(520.0, 302.0, 504.0, 302.0), 0.25)

  // This looks at every line, however far off.
  expected = last_mended(sketch.inkings())
  neaten_drawn(edit sketch, earlier)
  expect sketch.bundles[2].finish.value == expected and expected.is_plain()
}

test "an upright stays straight beside a line that stops short of it, and the button squares them" {
  sides = [line(408.0, 300.0, 600.0, 300.0), line(400.0, 100.0, 400.0, 303.0)]
  var sketch = drawn_neatly(sides)
  expect look_like(all_ink(sketch), sides)
  expect neaten(edit sketch) == 2
  expect look_like(all_ink(sketch), [path([(400.0, 100.0), (400.0, 300.0), (600.0, 300.0)])])
}

// How far each end of the last line's ink is from where the line would go if it were carried on.
fn bends(sketch: Sketch) -> List<F64> {
  bundle = sketch.bundles[sketch.bundles.size - 1]
  [ink] = ink_of(sketch, bundle.id()) else panic("Nothing has been trimmed.")
  own = bundle.line.points
  (start, stop) = (own[0], own[own.size - 1])
  carried = [start + (start - own[1]) * 20.0] + own + [stop + (stop - own[own.size - 2]) * 20.0]
  [ink[0], ink[ink.size - 1]].map(end => gap_to(carried, end))
}

// Up to four lines, in up to three tries each, whose ends all miss one spot by up to 12 pixels.
fn bends_only_as_the_button_would(seed: u16) -> Bool {
  var dice = random.new(seed), sketch = Sketch()
  (tries, is_square) = (1 + dice.below(3), dice.chance(0.5))
  for side in 0..2 + dice.below(3) {
    degrees = 90.0 * F64(side) + (if is_square { 0.0 } else { 60.0 * dice.float() })
    for _ in 0..tries {
      miss = point(dice.float() - 0.5, dice.float() - 0.5) * 8.0
      trace = [polar(200.0, degrees), polar(24.0 * dice.float() - 8.0, degrees)].map(
        at => snapped(at + miss)
      )
      var pressed = copy sketch
      pressed.draw(trace, 1.0)
      _ = neaten(edit pressed)
      draw_neatly(edit sketch, trace)

      // Going on to an end that's within 2 pixels of its path isn't a bend.
      if [0, 1].any(end => bends(sketch)[end] > 2.1 and bends(pressed)[end] < 0.05) { return false }
    }
  }

  true
}

test "an end that the button would leave straight isn't bent as it's drawn" (seed: u16) {
  set_time_limit(120s)
  expect bends_only_as_the_button_would(seed)
}

test "a new line doesn't bend across a gap to an end that the button would take elsewhere" {
  // The button would carry the slope on to the level line, and cut that back to it.
  sides = [line(250.0, 350.0, 395.0, 305.0), line(600.0, 300.0, 405.0, 300.0)]
  var sketch = drawn_neatly(sides)
  expect look_like(all_ink(sketch), sides) and neaten(edit sketch) == 2
}
