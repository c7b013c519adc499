// Putting the Pen menu away with a press on the paper.
import test_tabs { BrowserTab, css }
import ./steps { drag, open_blank_sheet, tally }

with test_tabs

fn is_menu_open(tab: BrowserTab) -> Bool { tab.is_visible("Liner") }

test "a click or a tap that closes the menu leaves no dot, and the next one does" {
  set_time_limit(120s)
  tab = open_blank_sheet()
  drag(tab, [(300.0, 300.0), (600.0, 300.0)])
  tab.click("Pen")
  tab.click("Liner")
  expect is_menu_open(tab)
  is_touch = each(false, true)
  for expected in ["1 stroke, 1 line", "2 strokes, 2 lines"] {
    if is_touch {
      tab.finger_down(css(".paper"), 800.0, 200.0)
      tab.finger_up()
    } else {
      drag(tab, [(800.0, 200.0)])
    }

    expect not is_menu_open(tab) and tally(tab) == expected
  }

  for _ in 0..2 { tab.click("Undo") }
  expect tally(tab) == "0 strokes, 0 lines"
}

test "a drag closes the menu, and is a stroke" {
  tab = open_blank_sheet()
  tab.click("Pen")
  drag(tab, [(300.0, 150.0), (500.0, 150.0)])
  expect not is_menu_open(tab) and tab.count(css(`.ghost-line[d="M300 150L500 150"]`)) == 1
}
