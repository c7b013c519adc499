import ./example
import ./flick { lift_along, split_along }
import ./geometry { snapped }
import ./helpers/generated { Deeds, sketch_after }
import ./helpers/scenes { sunset }
import ./helpers/shapes { curve, diameter, level, line }
import ./helpers/sketches { groups, reopened, sketch_of, trim_across }

const noon = Moment.from_ms(0)

test "a sketch comes back with the same strokes, bundles and ink" {
  var sketch = sketch_of(example.traces())
  sketch.draw(line(0.0, 0.1, 33.3, -7.7), 0.25)
  sketch.regather(7)
  expect split_along(edit sketch, curve(line(440.0, 440.0, 430.0, 500.0)))
  expect lift_along(edit sketch, curve(line(350.0, 70.0, 350.0, 110.0)))

  back = reopened(Sheet.of(sketch, noon))
  expect back.strokes == sketch.strokes and back.eagerness == 7
  expect groups(back) == groups(sketch)
  for bundle in sketch.bundles {
    expect back.bundles.any(other => other.line == bundle.line and other.status == bundle.status)
  }
}

test "if a sheet says that crossing strokes share a bundle, both are kept, and kept apart" {
  var sheet = Sheet.of(sketch_of([diameter(200.0, 0.0), diameter(200.0, 90.0)]), noon)
  for edit kept in sheet.strokes { kept.bundle = 0 }
  expect groups(reopened(sheet)) == [[0], [1]]
}

test "a lifted bundle whose strokes are now judged to cross stays lifted" {
  var sheet = Sheet.of(sketch_of([diameter(200.0, 0.0), diameter(200.0, 90.0)]), noon)
  status = each(Status.lifted, :pinned)
  for edit kept in sheet.strokes { (kept.bundle, kept.status) = (0, status) }
  expect reopened(sheet).bundles.map(bundle => bundle.status) == [status, status]
}

test "each stroke of a damaged sheet keeps its own status" {
  var sheet = Sheet.of(sketch_of([level(0.0), level(4.0)]), noon)
  sheet.strokes[1].status = :lifted
  expect reopened(sheet).inked().map(bundle => bundle.strokes.size) == [1]
}

// The proof of what a reload keeps stops short of the points, the JSON and the pad's own bundles.
test "any sketch comes back the same" (deeds: Deeds, eagerness: Eagerness) {
  set_time_limit(120s)
  var sketch = sketch_after(deeds)
  sketch.regather(eagerness)
  back = reopened(Sheet.of(sketch, noon))
  expect back.strokes == sketch.strokes and groups(back) == groups(sketch)
  for bundle in sketch.bundles {
    expect back.bundles.any(other => other.line == bundle.line and other.status == bundle.status)
  }
}

type Tenths = Int where -100_000_000 <= it <= 100_000_000

test "a point that the pointer can give is kept exactly" (
  first: (Tenths, Tenths),
  rest: List<(Tenths, Tenths)>,
) {
  trace = ([first] + rest).map(((x, y)) => snapped(point(F64(x) / 7.0, F64(y) / 7.0)))
  expect KeptStroke { moves: moves_along(trace), grain: 1.0, bundle: 0, status: :gathered }.trace()
    == trace
}

test "a sheet that was kept before tabs told what they'd read still opens" {
  sheet = json.decode<Sheet>(
    `{"strokes":[{"moves":[0,0,4000,0],"grain":1,"bundle":0,"status":"lifted"}],"eagerness":5,"changed":"2027-01-01T00:00:00Z"}`
  )
  expect sheet.sketch().strokes[0].trace == level(0.0) and sheet.sketch().inked().is_empty()
}

test "what's trimmed comes back, even on a line that's lifted or has several strokes" {
  var sketch = sunset()
  sketch.draw(line(300.0, 100.0, 300.0, 500.0), 1.0)
  sketch.draw(line(303.0, 100.0, 303.0, 500.0), 1.0)
  expect trim_across(edit sketch, 280.0, 450.0, 320.0, 450.0) == :done
  sketch.set_lifted(1, true)
  expect reopened(Sheet.of(sketch, noon)).bundles.map(each => (each.line, each.status, each.finish))
    == sketch.bundles.map(each => (each.line, each.status, each.finish))
}

test "a sheet that was never trimmed or neatened is written as it always was" {
  expect json.encode(Sheet.of(sketch_of([level(0.0)]), noon).strokes)
    == `[{"moves":[0,0,4000,0],"grain":1,"bundle":0,"status":"gathered"}]`
}
