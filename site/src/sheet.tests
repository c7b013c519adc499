import ./example
import ./flick { lift_along, split_along }
import ./shapes { curve, diameter, line }
import ./sketch { groups, level, sketch_of }

const noon = Moment.from_ms(0)

fn reopened(sheet: Sheet) -> Sketch { json.decode<Sheet>(json.encode(sheet)).sketch() }

test "a sketch comes back with the same strokes, bundles and ink" {
  var sketch = sketch_of(example.traces())
  sketch.draw(line(0.0, 0.1, 33.3, -7.7), 0.25)
  sketch.regather(7)
  expect split_along(edit sketch, curve(line(440.0, 440.0, 430.0, 500.0)))
  expect lift_along(edit sketch, curve(line(350.0, 70.0, 350.0, 110.0)))

  back = reopened(Sheet.of(sketch, noon))
  expect back.strokes == sketch.strokes and back.eagerness == 7
  expect groups(back) == groups(sketch)
  for bundle in sketch.bundles {
    expect back.bundles.any(other => other.line == bundle.line and other.status == bundle.status)
  }
}

test "if a sheet says that crossing strokes share a bundle, both are kept, and kept apart" {
  var sheet = Sheet.of(sketch_of([diameter(200.0, 0.0), diameter(200.0, 90.0)]), noon)
  for edit kept in sheet.strokes { kept.bundle = 0 }
  expect groups(reopened(sheet)) == [[0], [1]]
}
