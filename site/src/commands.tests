import test_tabs { css, open_tab }
import ./helpers/steps { draw_level, hold, ink_heights, open_blank_sheet, tally }

with test_tabs

test "keys pick a tool, adjust the eagerness, undo and redo" {
  tab = open_blank_sheet()
  draw_level(tab, 300.0)
  tab.press("m")
  expect tab.attribute("Merge", "aria-pressed") == "true"
  for _ in 0..7 { tab.press("]") }
  expect tab.value("Eagerness") == "10"
  for _ in 0..3 { tab.press("ctrl+z") }
  expect tally(tab) == "0 strokes, 0 lines" and tab.value("Eagerness") == "5"
  expect tab.is_visible("Draw a line. Now draw it again.")
  tab.press("ctrl+shift+z")
  expect tally(tab) == "1 stroke, 1 line" and not tab.is_visible("Draw a line. Now draw it again.")
}

test "Escape calls off a flick, but not a stroke" {
  tab = open_blank_sheet()
  draw_level(tab, 300.0)
  hold(tab, [(300.0, 314.0), (700.0, 314.0)])
  tab.press("escape")
  tab.pointer_up()
  tab.press("s")
  hold(tab, [(500.0, 270.0), (500.0, 360.0)])
  tab.press("escape")
  tab.pointer_up()
  expect tally(tab) == "2 strokes, 1 line"
}

test "a stroke that's under way outlasts a change of tool, a zoom and an undo" {
  tab = open_blank_sheet()
  draw_level(tab, 200.0)
  hold(tab, [(300.0, 300.0), (700.0, 300.0)])
  for key in ["l", "-", "ctrl+z"] { tab.press(key) }
  tab.pointer_up()
  expect ink_heights(tab) == [300]
}

test "zooming in doubles the distance from the middle, and Show all brings the drawing back" {
  tab = open_blank_sheet()
  draw_level(tab, 300.0)
  tab.click("Zoom in")
  expect ink_heights(tab) == [200]
  tab.click("Show all")
  expect ink_heights(tab) == [362]
}

test "the help opens and closes, and keys do nothing behind it" {
  tab = open_blank_sheet()
  tab.click("Help")
  expect tab.has_text(css(".help"), "Call off a flick")
  tab.press("m")
  tab.click("Close")
  expect tab.attribute("Draw", "aria-pressed") == "true"
}

test "every control fits on a phone, and in the narrowest window of each other layout" {
  tab = open_tab("/")
  for width in [360, 860, 1020] {
    tab.resize(width, 700)
    for box in tab.bounding_boxes(css("button, input")) {
      expect box.x >= 0.0 and box.x + box.width <= F64(width) and box.y + box.height <= 700.0
    }
  }
}

test "Show all brings back strokes that are far apart, and the paper can be drawn on there" {
  tab = open_blank_sheet()
  draw_level(tab, 300.0)
  tab.scroll_by(css(".paper"), 0.0, 100000.0)
  draw_level(tab, 300.0)
  tab.click("Show all")
  expect ink_heights(tab) == [64, 660]
  tab.scroll_by(css(".paper"), 0.0, -50.0)
  expect ink_heights(tab) == [114, 710]
  draw_level(tab, 400.0)
  expect ink_heights(tab) == [114, 400, 710]
}

test "Shift and an arrow move the paper, and a plain arrow is left to the slider" {
  tab = open_blank_sheet()
  draw_level(tab, 300.0)
  start = tab.bounding_box(css(".ink"))
  for (key, x, y) in [("up", 0, 100), ("left", 100, 100), ("down", 100, 0), ("right", 0, 0)] {
    tab.press("shift+{key}")
    now = tab.bounding_box(css(".ink"))
    expect (now.x - start.x).is_near(F64(x), 0.1) and (now.y - start.y).is_near(F64(y), 0.1)
  }

  tab.press_in("Eagerness", "up")
  expect tab.value("Eagerness") == "6" and ink_heights(tab) == [300]
}
