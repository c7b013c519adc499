// The corner that Merge makes of two sides that stop short of it.
import ./blunt { bluntness, sharpest_turn }
import ./geometry { Point, point, snapped }
import ./merging { merge_across }
import ./neaten { neaten }
import ./shapes { arc, line, path }
import ./sketch { sketch_of }

test "a square corner is sharp, whether or not Neaten has made it first" {
  var sketch = sketch_of([line(200.0, 300.0, 392.0, 300.0), line(400.0, 308.0, 400.0, 500.0)])
  if each(false, true) { expect neaten(edit sketch) == 2 }
  expect merge_across(edit sketch, 370.0, 300.0, 400.0, 330.0) == :done
  expect bluntness(sketch, path([(200.0, 300.0), (400.0, 300.0), (400.0, 500.0)])) <= 2.0
}

test "a roof has a sharp peak" {
  var sketch = sketch_of([line(250.0, 400.0, 392.0, 304.0), line(408.0, 304.0, 550.0, 400.0)])
  expect merge_across(edit sketch, 370.0, 319.0, 430.0, 319.0) == :done
  expect bluntness(sketch, path([(250.0, 400.0), (400.0, 298.6), (550.0, 400.0)])) <= 2.0
}

test "an arch is one smooth arc" {
  halves = [arc(150.0, 180.0, 265.0), arc(150.0, 275.0, 360.0)]
  var sketch = sketch_of(halves.map(half => half.map(at => snapped(at + point(0.0, 100.0)))))
  expect merge_across(edit sketch, 370.0, 253.0, 430.0, 253.0) == :done
  expect sharpest_turn(sketch) <= 6.0
}
