import test_tabs { css, open_blank_tab, open_tab, wait }
import ./helpers/steps { draw_level, ink_heights, open_blank_sheet, tally }

with test_tabs

test "a replay shows the strokes one at a time, and ends on the drawing as it was" {
  tab = open_blank_sheet()
  for y in [300.0, 314.0, 500.0] { draw_level(tab, y) }
  tab.click("Replay")
  wait(500ms)
  expect ink_heights(tab) == [300]
  wait(350ms)
  expect ink_heights(tab) == [309]
  wait(1s)
  expect ink_heights(tab) == [309, 500] and tally(tab) == "3 strokes, 2 lines"
}

test "drawing during the opening replay ends it, and loses nothing" {
  tab = open_tab("/")
  wait(1s)
  expect 0 < tab.count(css(".ghost-line")) < 135
  draw_level(tab, 90.0)
  expect tab.count(css(".ghost-line")) == 136
  wait(1s)
  expect tab.count(css(".ghost-line")) == 136 and tab.count(css(".pull")) == 0
}

test "a new sheet during the opening replay stays blank" {
  tab = open_blank_sheet()
  wait(1s)
  expect tab.count(css(".ghost-line")) == 0
}

test "someone who prefers less motion gets the example at once" {
  tab = open_blank_tab()
  tab.set_reduced_motion(true)
  tab.visit("/")
  wait(100ms)
  expect tab.count(css(".ghost-line")) == 135
}
