// Putting back the ends that Neaten has mended, and other flicks at them.
import ./curve { Curve }
import ./flick { lift_along }
import ./helpers/inks { all_ink, ink_of, look_like }
import ./helpers/scenes { clean_box, dome, feet, neat_posts, posts, rough_box }
import ./helpers/shapes { line }
import ./helpers/sketches { sketch_of, trim_across }
import ./neaten { neaten }
import ./sketch { Sketch }

// A level flick across the post at `x`.
fn flick_post(edit sketch: Sketch, x: F64, y: F64) {
  if trim_across(edit sketch, x - 20.0, y, x + 20.0, y) != :done { panic("The flick did nothing.") }
}

test "a flick puts back an end that was carried on or cut back, and Neaten then leaves it" {
  var sketch = neat_posts()
  flick_post(edit sketch, 600.0, 420.0)
  expect feet(sketch) == [400, 400, 370, 400]
  flick_post(edit sketch, 300.0, 395.0)
  expect feet(sketch) == [390, 400, 370, 400]
  flick_post(edit sketch, 400.0, 410.0)
  expect feet(sketch) == [390, 415, 370, 400] and neaten(edit sketch) == 0
  expect look_like(ink_of(sketch, 0), [posts()[0]])
  sketch.regather(10)
  expect neaten(edit sketch) == 0
}

test "an end that was put back is left alone when it's gone over, but not once it's carried far on" {
  var sketch = neat_posts()
  flick_post(edit sketch, 300.0, 395.0)
  sketch.draw(line(302.0, 394.0, 302.0, 200.0), 1.0)
  expect neaten(edit sketch) == 0
  sketch.draw(line(302.0, 300.0, 302.0, 590.0), 1.0)
  sketch.draw(line(200.0, 600.0, 400.0, 600.0), 1.0)
  expect neaten(edit sketch) == 1 and feet(sketch)[0] == 600
}

test "a flick across a bend straightens that end, and nothing else" {
  var sketch = sketch_of(dome())
  expect neaten(edit sketch) == 2
  other_wall = ink_of(sketch, 2)
  expect trim_across(edit sketch, 325.0, 262.0, 339.0, 262.0) == :done
  expect ink_of(sketch, 1) == ink_of(sketch_of(dome()), 1) and ink_of(sketch, 2) == other_wall
  expect neaten(edit sketch) == 0
}

test "an end that was cut back and then carried on can lose just its tail, or get its whisker back" {
  var sketch = neat_posts()
  sketch.draw(line(200.0, 408.0, 700.0, 408.0), 1.0)
  expect neaten(edit sketch) == 2
  (y, foot) = each((402.0, 400), (410.0, 415))
  flick_post(edit sketch, 400.0, y)
  expect feet(sketch) == [405, foot, 370, 430] and neaten(edit sketch) == 0
}

test "a neatened side that's bared and restored comes back neat" {
  var sketch = sketch_of(rough_box())
  _ = neaten(edit sketch)
  (x, y, id) = each((400.0, 200.0, 0), (500.0, 300.0, 1), (400.0, 400.0, 2), (300.0, 300.0, 3))
  expect trim_across(edit sketch, x - 9.0, y - 9.0, x + 9.0, y + 9.0) == :done
  expect ink_of(sketch, id).is_empty() and sketch.inked().size == 4
  expect trim_across(edit sketch, x - 9.0, y - 9.0, x + 9.0, y + 9.0) == :done
  expect look_like(all_ink(sketch), [clean_box()])
}

test "a flick of Lift that only touches a tail lifts its line" {
  var sketch = sketch_of([line(300.0, 200.0, 300.0, 370.0), line(310.0, 390.0, 500.0, 390.0)])
  expect neaten(edit sketch) == 2
  expect lift_along(edit sketch, Curve.through(line(280.0, 380.0, 295.0, 380.0), 1.0))
  expect sketch.bundles.map(bundle => bundle.status) == [:lifted, :gathered]
}
