// The flicks, as someone makes them on the page.
import test_tabs { BrowserTab, css }
import ./helpers/steps { drag, draw_level, hold, ink_heights, open_blank_sheet, tally }

with test_tabs

const downward = [(500.0, 270.0), (500.0, 360.0)]

fn open_levels(heights: [F64]) -> BrowserTab {
  tab = open_blank_sheet()
  for y in heights { draw_level(tab, y) }
  tab
}

test "a split shows both lines before it's made, leaves no stroke, and can be undone" {
  tab = open_levels([300.0, 314.0])
  tab.click("Split")
  hold(tab, downward)
  expect tab.count(css(".preview path")) == 2 and ink_heights(tab) == [309]
  tab.pointer_up()
  expect ink_heights(tab) == [300, 314] and tally(tab) == "2 strokes, 2 lines"
  expect tab.count(css(".preview path")) == 0
  tab.click("Undo")
  expect ink_heights(tab) == [309]
}

test "a merge makes one line, and a second one has nothing to do" {
  tab = open_levels([300.0, 331.0])
  tab.click("Merge")
  drag(tab, downward)
  expect ink_heights(tab) == [320] and tally(tab) == "2 strokes, 1 line"
  drag(tab, downward)
  expect tab.is_visible("Touch both lines in one flick.")
  tab.click("Undo")
  expect ink_heights(tab) == [300, 331]
}

test "lines that cross aren't merged, and the page says why" {
  tab = open_levels([300.0])
  drag(tab, [(400.0, 200.0), (600.0, 400.0)])
  tab.click("Merge")
  drag(tab, [(540.0, 280.0), (540.0, 360.0)])
  expect tab.is_visible("Those lines cross or fork, so they stay apart.")
  expect tally(tab) == "2 strokes, 2 lines"
}

test "Shift merges and Alt splits, with the pencil still in hand" {
  tab = open_levels([300.0, 331.0])
  for (key, heights) in [("shift", [320].list()), ("alt", [300, 331].list())] {
    tab.key_down(key)
    drag(tab, downward)
    tab.key_up(key)
    expect ink_heights(tab) == heights
  }

  draw_level(tab, 500.0)
  expect tally(tab) == "3 strokes, 3 lines"
}

test "lifting a line leaves its ghosts, and a second flick inks it again" {
  tab = open_levels([300.0, 314.0, 500.0])
  tab.click("Lift")
  drag(tab, downward)
  expect ink_heights(tab) == [500] and tally(tab) == "3 strokes, 1 line"
  expect tab.count(css(".ghost-line")) == 3
  drag(tab, downward)
  expect ink_heights(tab) == [309, 500]
}

test "a flick that's interrupted does nothing" {
  tab = open_levels([300.0, 314.0])
  tab.click("Split")
  tab.finger_down(css(".paper"), 500.0, 270.0)
  tab.finger_move(css(".paper"), 500.0, 360.0)
  tab.cancel_touch()
  expect ink_heights(tab) == [309] and tab.count(css(".trail")) == 0
}

test "a merge or a lift marks each line as it's touched" {
  tab = open_levels([300.0, 331.0, 500.0])
  for tool in ["Merge", "Lift"] {
    tab.click(tool)
    hold(tab, [(500.0, 270.0), (500.0, 310.0)])
    expect tab.count(css(".preview path")) == 1
    tab.point_at(css(".paper"), 500.0, 360.0)
    expect tab.count(css(".preview path")) == 2
    tab.press("escape")
    tab.pointer_up()
  }

  expect ink_heights(tab) == [300, 331, 500]
}

test "a flick that misses says so, and leaves nothing to undo" {
  tab = open_blank_sheet()
  for (tool, excuse) in [
    ("Split", "Flick a line that has two or more strokes."),
    ("Lift", "That flick didn't touch a line."),
  ] {
    tab.click(tool)
    drag(tab, downward)
    expect tab.is_visible(excuse) and tab.is_disabled("Undo")
  }
}

fn layers_showing(tab: BrowserTab) -> (Bool, Bool) {
  (tab.is_visible(css(".ghost-line")), tab.is_visible(css(".ink")))
}

test "Rough hides the ink and Clean hides the ghosts, except during a flick" {
  tab = open_blank_sheet()
  drag(tab, [(300.0, 200.0), (700.0, 400.0)])
  tab.click("Rough")
  expect layers_showing(tab) == (true, false)
  tab.click("Lift")
  expect layers_showing(tab) == (true, true)
  tab.click("Clean")
  expect layers_showing(tab) == (false, true)
}
