// Neaten as I draw only bends an end where the button would.
import random
import ./geometry { point, snapped }
import ./helpers/inks { all_ink, ink_of, look_like }
import ./helpers/ruler { gap_to }
import ./helpers/shapes { line, path, polar }
import ./helpers/sketches { draw_neatly, drawn_neatly }
import ./neaten { neaten }
import ./sketch { Sketch }

test "an upright stays straight beside a line that stops short of it, and the button squares them" {
  sides = [line(408.0, 300.0, 600.0, 300.0), line(400.0, 100.0, 400.0, 303.0)]
  var sketch = drawn_neatly(sides)
  expect look_like(all_ink(sketch), sides)
  expect neaten(edit sketch) == 2
  expect look_like(all_ink(sketch), [path([(400.0, 100.0), (400.0, 300.0), (600.0, 300.0)])])
}

// How far each end of the last line's ink is from where the line would go if it were carried on.
fn bends(sketch: Sketch) -> List<F64> {
  bundle = sketch.bundles[sketch.bundles.size - 1]
  [ink] = ink_of(sketch, bundle.id()) else panic("Nothing has been trimmed.")
  own = bundle.line.points
  (start, stop) = (own[0], own[own.size - 1])
  carried = [start + (start - own[1]) * 20.0] + own + [stop + (stop - own[own.size - 2]) * 20.0]
  [ink[0], ink[ink.size - 1]].map(end => gap_to(carried, end))
}

// Up to four lines, in up to three tries each, whose ends all miss one spot by up to 12 pixels.
fn bends_only_as_the_button_would(seed: u16) -> Bool {
  var dice = random.new(seed), sketch = Sketch()
  (tries, is_square) = (1 + dice.below(3), dice.chance(0.5))
  for side in 0..2 + dice.below(3) {
    degrees = 90.0 * F64(side) + (if is_square { 0.0 } else { 60.0 * dice.float() })
    for _ in 0..tries {
      miss = point(dice.float() - 0.5, dice.float() - 0.5) * 8.0
      trace = [polar(200.0, degrees), polar(24.0 * dice.float() - 8.0, degrees)].map(
        at => snapped(at + miss)
      )
      var pressed = copy sketch
      pressed.draw(trace, 1.0)
      _ = neaten(edit pressed)
      draw_neatly(edit sketch, trace)

      // Going on to an end that's within 2 pixels of its path isn't a bend.
      if [0, 1].any(end => bends(sketch)[end] > 2.1 and bends(pressed)[end] < 0.05) { return false }
    }
  }

  true
}

test "an end that the button would leave straight isn't bent as it's drawn" (seed: u16) {
  set_time_limit(120s)
  expect bends_only_as_the_button_would(seed)
}

test "nor does it bend across a gap to an end that the button would take elsewhere" {
  // The button would carry the slope on to the level line, and cut that back to it.
  sides = [line(250.0, 350.0, 395.0, 305.0), line(600.0, 300.0, 405.0, 300.0)]
  var sketch = drawn_neatly(sides)
  expect look_like(all_ink(sketch), sides) and neaten(edit sketch) == 2
}
