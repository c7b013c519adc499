// The Neaten button, as someone uses it on the page.
import test_tabs { css }
import ./bezier { polyline }
import ./helpers/inks { look_like }
import ./helpers/readback { parts_of }
import ./helpers/scenes { clean_box, posts, rough_box }
import ./helpers/shapes { line }
import ./helpers/steps {
  all_shown, comes_to, drag, feet_shown, hold, open_drawing, path_of, saved_paths, tally,
}

with test_tabs

test "Neaten makes a box in one step, says how many ends it changed, and leaves the ghosts" {
  set_time_limit(120s)
  tab = open_drawing(rough_box())
  tab.click("Neaten")
  expect tab.is_visible("Neaten changed 8 ends.") and tally(tab) == "4 strokes, 4 lines"
  expect look_like(all_shown(tab), [clean_box()])
  expect look_like(saved_paths(tab).flat_map(data => parts_of(data)), [clean_box()])
  for side in rough_box() {
    expect tab.count(css(".ghost-line[d=\"{polyline(side)}\"]")) == 1
  }

  tab.press("n")
  expect tab.is_visible("Neaten changed 0 ends.") and look_like(all_shown(tab), [clean_box()])
  tab.click("Undo")
  expect look_like(all_shown(tab), rough_box())
}

test "Neaten gives the same answer at any zoom" {
  set_time_limit(120s)
  tab = open_drawing(posts())
  tab.click(each("Zoom in", "Zoom out"))
  tab.click("Neaten")
  expect tab.is_visible("Neaten changed 2 ends.") and feet_shown(tab) == [400, 400, 370, 430]
}

test "flicks put ends back, and Neaten leaves them even after a reload" {
  set_time_limit(120s)
  tab = open_drawing(posts())
  tab.click("Neaten")
  tab.click("Trim")
  hold(tab, [(280.0, 395.0), (320.0, 395.0)])
  expect look_like(parts_of(path_of(tab, ".preview .going")), [line(300.0, 390.0, 300.0, 400.0)])
  tab.pointer_up()
  for (x, y) in [(600.0, 420.0), (400.0, 410.0)] { drag(tab, [(x - 20.0, y), (x + 20.0, y)]) }
  tab.reload()
  expect comes_to(tab, "5 strokes, 5 lines")
  tab.click("Neaten")
  expect tab.is_visible("Neaten changed 0 ends.") and tab.is_disabled("Undo")
  expect feet_shown(tab) == [390, 415, 370, 400]
}
