import ./helpers/inks { ink_of, is_inked_at, look_like }
import ./helpers/scenes { posts, sun_and_horizon, sunset }
import ./helpers/shapes { arc, line, path }
import ./helpers/sketches { groups, sketch_of, trim_across }

test "a flick bares the horizon inside the sun, and the same flick restores it" {
  var sketch = sunset()
  sides = [line(200.0, 360.0, 321.0, 360.0), line(479.0, 360.0, 600.0, 360.0)]
  expect look_like(ink_of(sketch, 1), sides, within: 1.5) and sketch.inked().size == 2
  expect trim_across(edit sketch, 400.0, 340.0, 400.0, 380.0) == :done
  expect sketch == sketch_of(sun_and_horizon())
}

test "a flick bares the sun below the horizon and nothing else, wherever the circle began" {
  start = each(0.0, 37.5, 90.0, 200.0)
  var sketch = sketch_of([arc(100.0, start, start + 360.0), sun_and_horizon()[1]])
  expect trim_across(edit sketch, 400.0, 380.0, 400.0, 420.0) == :done
  expect look_like(ink_of(sketch, 0), [arc(98.5, 142.5, 397.5)], within: 1.5)
  expect ink_of(sketch, 0).size == 1 and look_like(ink_of(sketch, 1), [sun_and_horizon()[1]])
  expect trim_across(edit sketch, 400.0, 180.0, 400.0, 220.0) == :done
    and ink_of(sketch, 0).is_empty()
  expect trim_across(edit sketch, 400.0, 380.0, 400.0, 420.0) == :done
  expect look_like(ink_of(sketch, 0), [arc(98.5, 37.5, 142.5)], within: 1.5)
}

test "a flick past the last junction bares a line to its end" {
  var sketch = sketch_of(posts())
  expect trim_across(edit sketch, 580.0, 420.0, 620.0, 420.0) == :done
  expect look_like(ink_of(sketch, 4), [line(600.0, 250.0, 600.0, 400.0)])
}

test "one flick bares every stretch that it crosses, by the junctions that there were before it" {
  var sketch = sketch_of(posts())
  expect trim_across(edit sketch, 380.0, 420.0, 620.0, 390.0) == :done
  expect look_like(ink_of(sketch, 0), [
    line(200.0, 400.0, 400.0, 400.0), line(600.0, 400.0, 700.0, 400.0),
  ])
  expect look_like(ink_of(sketch, 4), [line(600.0, 400.0, 600.0, 430.0)])
}

test "a line with no junction is left, and a lifted line makes none" {
  var sketch = sketch_of(posts())
  expect trim_across(edit sketch, 480.0, 300.0, 520.0, 300.0) == :left_a_line
  expect trim_across(edit sketch, 420.0, 300.0, 460.0, 300.0) == :missed
  expect sketch == sketch_of(posts())
  sketch.set_lifted(0, true)
  expect trim_across(edit sketch, 580.0, 420.0, 620.0, 420.0) == :left_a_line
  expect trim_across(edit sketch, 450.0, 380.0, 450.0, 420.0) == :missed
}

test "a bare stretch makes no junction, and a flick that crosses ink restores nothing" {
  var sketch = sunset()
  sketch.draw(line(380.0, 330.0, 380.0, 385.0), 1.0)
  before = sketch
  expect trim_across(edit sketch, 360.0, 340.0, 400.0, 380.0) == :left_a_line and sketch == before
}

test "a line that crosses itself can lose its loop" {
  var sketch =
    sketch_of([path([(0.0, 0.0), (300.0, 0.0), (300.0, 100.0), (200.0, 100.0), (200.0, -150.0)])])
  expect trim_across(edit sketch, 280.0, 50.0, 320.0, 50.0) == :done
  expect look_like(ink_of(sketch, 0), [path([(0.0, 0.0), (200.0, 0.0), (200.0, -150.0)])])
}

test "stretches that were bared one by one are restored one by one" {
  var sketch = sketch_of(posts())
  for x in [250.0, 450.0, 450.0] { expect trim_across(edit sketch, x, 380.0, x, 420.0) == :done }
  expect not is_inked_at(ink_of(sketch, 0), 250.0, 400.0)
  expect is_inked_at(ink_of(sketch, 0), 450.0, 400.0)
}

test "the eagerness leaves a trimmed line alone, until it's restored" {
  var sketch = sketch_of(sun_and_horizon() + [line(200.0, 372.0, 600.0, 372.0)])
  expect trim_across(edit sketch, 400.0, 340.0, 400.0, 380.0) == :done
  trimmed = ink_of(sketch, 1)
  for eagerness in [0, 10] {
    sketch.regather(eagerness)
    expect groups(sketch) == [[0], [1, 2]] and ink_of(sketch, 1) == trimmed
  }

  expect trim_across(edit sketch, 400.0, 340.0, 400.0, 380.0) == :done
  sketch.regather(0)
  expect groups(sketch) == [[0], [1], [2]]
}
