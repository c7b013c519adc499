// Putting the Pen menu away with a press on the paper.
import test_tabs { BrowserTab, becomes_true, css }
import ./helpers/steps { drag, draw_level, ink_heights, open_blank_sheet, tally }
import ./tool { Tool }

with test_tabs

fn is_menu_open(tab: BrowserTab) -> Bool { tab.is_visible("Liner") }

test "a click or a tap that closes the menu leaves no dot, and the next one does" {
  set_time_limit(120s)
  tab = open_blank_sheet()
  drag(tab, [(300.0, 300.0), (600.0, 300.0)])
  tab.click("Pen")
  tab.click("Liner")
  expect is_menu_open(tab)
  is_touch = each(false, true)
  for expected in ["1 stroke, 1 line", "2 strokes, 2 lines"] {
    if is_touch {
      tab.finger_down(css(".paper"), 800.0, 200.0)
      tab.finger_up()
    } else {
      drag(tab, [(800.0, 200.0)])
    }

    expect not is_menu_open(tab) and tally(tab) == expected
  }

  for _ in 0..2 { tab.click("Undo") }
  expect tally(tab) == "0 strokes, 0 lines"
}

test "a drag closes the menu, and is a stroke" {
  tab = open_blank_sheet()
  tab.click("Pen")
  drag(tab, [(300.0, 150.0), (500.0, 150.0)])
  expect not is_menu_open(tab) and tab.count(css(`.ghost-line[d="M300 150L500 150"]`)) == 1
}

// It goes so many pixels down the screen, across the middle of the line.
fn press_on_line(tab: BrowserTab, is_touch: Bool, pixels: F64) {
  ink = tab.bounding_box(css(".paper .ink"))
  (x, from) = ((ink.x + ink.width / 2.0).round(), F64(ink_heights(tab)[0] - 4))
  to = from + pixels
  if not is_touch { return drag(tab, [(x, from), (x, to)]) }
  tab.finger_down(css(".paper"), x, from)
  tab.finger_move(css(".paper"), x, to)
  tab.finger_up()
}

// Every stroke or flick leaves a step to undo, or else says why it did nothing.
fn has_acted(tab: BrowserTab) -> Bool {
  not tab.is_disabled("Undo") or not tab.texts(css(".toasts")).join("").is_blank()
}

test "with any tool and at any zoom, a press that closes the menu only acts if it goes 8 pixels" {
  set_time_limit(120s)
  tab = open_blank_sheet()
  draw_level(tab, 300.0)
  is_touch = each(false, true)
  for i, tool in Tool.all {
    tab.reload()
    expect becomes_true(5s, () => tab.count(css(".paper .ink")) > 0)
    tab.click(tool.label)
    tab.click(if i % 2 == 0 { "Zoom in" } else { "Zoom out" })
    for pixels in [0.0, 7.0, 8.0] {
      tab.click("Pen")
      press_on_line(tab, is_touch, pixels)
      expect not is_menu_open(tab) and has_acted(tab) == (pixels == 8.0)
    }

    tab.press("ctrl+z")
  }
}

test "a click that closes the Pen menu doesn't stop a replay" {
  tab = open_blank_sheet()
  for y in [200.0, 300.0, 400.0, 500.0] { draw_level(tab, y) }
  tab.click("Replay")
  tab.click("Pen")
  drag(tab, [(800.0, 200.0)])
  expect not is_menu_open(tab) and tab.attribute("Replay", "aria-pressed") == "true"
}
