import test_tabs { becomes_true, css, open_tab }
import ./example
import ./helpers/steps { drag, draw_level, hold, ink_heights, open_blank_sheet, tally }

with test_tabs

test "the example shows a ghost for each stroke, and an ink line for each bundle" {
  tab = open_tab("/")
  expect becomes_true(8s, () => tab.count(css(".ghost-line")) == example.traces().size)
  expect tab.count(css(".ink")) == 18
  expect tally(tab) == "135 strokes, 18 lines"
}

test "going over a line again inks one line, nearer the later try, over both ghosts" {
  tab = open_blank_sheet()
  expect tally(tab) == "0 strokes, 0 lines"
  draw_level(tab, 300.0)
  expect tally(tab) == "1 stroke, 1 line" and ink_heights(tab) == [300]
  draw_level(tab, 314.0)
  expect tally(tab) == "2 strokes, 1 line" and ink_heights(tab) == [309]
  expect tab.count(css(`.ghost-line[d="M300 300L700 300"]`)) == 1
  expect tab.count(css(`.ghost-line[d="M300 314L700 314"]`)) == 1
}

test "a stroke across a line is a line of its own, and leaves the first as it was" {
  tab = open_blank_sheet()
  draw_level(tab, 300.0)
  before = tab.attribute(css(".ink"), "d")
  drag(tab, [(400.0, 200.0), (600.0, 400.0)])
  expect tally(tab) == "2 strokes, 2 lines"
  expect tab.attribute(css(".ink:first-child"), "d") == before
}

test "undo takes back a stroke and its pull on the line, and redo returns both" {
  tab = open_blank_sheet()
  expect tab.is_disabled("Undo") and tab.is_disabled("Redo")
  draw_level(tab, 300.0)
  draw_level(tab, 314.0)
  tab.click("Undo")
  expect tally(tab) == "1 stroke, 1 line" and ink_heights(tab) == [300]
  tab.click("Redo")
  expect tally(tab) == "2 strokes, 1 line" and ink_heights(tab) == [309]
}

test "a stroke that's interrupted is kept" {
  tab = open_blank_sheet()
  tab.finger_down(css(".paper"), 300.0, 300.0)
  tab.finger_move(css(".paper"), 600.0, 300.0)
  tab.cancel_touch()
  expect tally(tab) == "1 stroke, 1 line" and tab.count(css(".trail")) == 0
}

test "a stroke is kept if the window is left before it ends" {
  tab = open_blank_sheet()
  hold(tab, [(300.0, 300.0), (700.0, 300.0)])
  tab.hide()
  tab.show()
  expect tally(tab) == "1 stroke, 1 line"
  tab.pointer_up()
  expect tally(tab) == "1 stroke, 1 line"
}

test "two fingers move the paper, and a stroke then lands under the pointer" {
  tab = open_blank_sheet()
  draw_level(tab, 300.0)
  tab.finger_down(css(".paper"), 500.0, 400.0)
  tab.finger_down(css(".paper"), 500.0, 450.0, finger: 2)
  tab.finger_move(css(".paper"), 500.0, 500.0, finger: 2)
  tab.finger_up(finger: 2)
  tab.finger_up()
  expect tally(tab) == "1 stroke, 1 line" and ink_heights(tab) == [200]
  draw_level(tab, 500.0)
  expect ink_heights(tab) == [200, 500]
}

test "the wheel moves the paper, but not from under a stroke" {
  tab = open_blank_sheet()
  hold(tab, [(300.0, 300.0), (700.0, 300.0)])
  tab.scroll_by(css(".paper"), 0.0, 100.0)
  tab.pointer_up()
  expect ink_heights(tab) == [300]
}

test "the slider gathers what's already drawn, and its moves are one step to undo" {
  tab = open_blank_sheet()
  for y in [200.0, 210.0, 400.0, 426.0] { draw_level(tab, y) }
  expect ink_heights(tab) == [206, 400, 426]
  tab.type("Eagerness", "0")
  expect ink_heights(tab) == [200, 210, 400, 426]
  tab.type("Eagerness", "10")
  expect ink_heights(tab) == [206, 417] and tally(tab) == "4 strokes, 2 lines"
  tab.click("Undo")
  expect ink_heights(tab) == [206, 400, 426] and tab.value("Eagerness") == "5"
}

test "clicking and typing at random breaks nothing" {
  set_time_limit(120s)
  tab = open_blank_sheet()
  for y in [300.0, 314.0] { draw_level(tab, y) }
  tab.run_random_steps(40)
}
