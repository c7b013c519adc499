import ./flick { split_along }
import ./scenes { ink_of, look_like }
import ./shapes { line }
import ./sketch { groups, sketch_of }

test "a stroke that's beyond the ends of a flick goes with the line that it lies on" {
  rails = [line(200.0, 300.0, 700.0, 300.0), line(200.0, 312.0, 700.0, 312.0)]
  var sketch =
    sketch_of(rails + [line(200.0, 312.0, 400.0, 312.0), line(500.0, 300.0, 700.0, 300.0)])
  x = each(250.0, 410.0, 570.0)
  expect sketch.bundles.size == 1
  expect split_along(edit sketch, Curve.through(line(x, 306.0, x + 80.0, 306.0), 1.0))
  expect groups(sketch) == [[0, 3], [1, 2]]
  expect [0, 1].all(id => look_like(ink_of(sketch, id), [rails[id]]))
}
