// Merge, as someone uses it on the page.
import test_tabs
import ./helpers/inks { look_like }
import ./helpers/readback { parts_of }
import ./helpers/scenes { room }
import ./helpers/shapes { line }
import ./helpers/steps {
  all_shown, comes_to, drag, draw, open_drawing, path_of, saved_paths, tally,
}

with test_tabs

test "a room's top is joined on the page, in the SVG, after a reload and at any eagerness" {
  set_time_limit(120s)
  tab = open_drawing(room())
  joined = [room()[0].reversed() + room()[1]]
  tab.click("Merge")
  drag(tab, [(280.0, 320.0), (720.0, 320.0)])
  expect tab.is_visible("Flick from the end of one line to the end of the other.")
  drag(tab, [(460.0, 200.0), (520.0, 200.0)])
  expect tally(tab) == "2 strokes, 1 line" and look_like(all_shown(tab), joined)
  tab.click("Draw")
  draw(tab, line(300.0, 250.0, 300.0, 400.0))
  tab.reload()
  expect comes_to(tab, "3 strokes, 1 line")
  for eagerness in ["5", "0", "10"] {
    tab.type("Eagerness", eagerness)
    expect look_like(all_shown(tab), joined)
  }

  expect look_like(saved_paths(tab).flat_map(data => parts_of(data)), joined)
}

test "Undo parts a room's halves again, and Redo gives the very same joined line" {
  set_time_limit(120s)
  tab = open_drawing(room())
  tab.click("Merge")
  drag(tab, [(460.0, 200.0), (520.0, 200.0)])
  joined = path_of(tab, ".ink")
  tab.click("Undo")
  expect tally(tab) == "2 strokes, 2 lines" and look_like(all_shown(tab), room())
  tab.click("Redo")
  expect tally(tab) == "2 strokes, 1 line" and path_of(tab, ".ink") == joined
}

test "ends that are too far apart aren't merged, the page says why, and there's no step to undo" {
  set_time_limit(120s)
  halves = [line(200.0, 300.0, 400.0, 300.0), line(500.0, 300.0, 700.0, 300.0)]
  tab = open_drawing(halves)
  tab.click("Merge")
  drag(tab, [(400.0, 300.0), (500.0, 300.0)])
  expect tab.is_visible("Those are too far apart to be one line.")
  expect tally(tab) == "2 strokes, 2 lines"
  tab.click("Undo")
  expect tally(tab) == "1 stroke, 1 line" and look_like(all_shown(tab), halves[..1])
}
