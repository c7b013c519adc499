// What page tests do on the paper, and how they read it back.
import test_tabs { BrowserTab, css, open_tab }

// On a new sheet, the paper's units are the window's pixels.
pub fn open_blank_sheet() -> BrowserTab {
  tab = open_tab("/")
  tab.click("New sheet")
  tab
}

pub fn hold(tab: BrowserTab, points: [(F64, F64)]) {
  for i, (x, y) in points {
    tab.point_at(css(".paper"), x, y)
    if i == 0 { tab.pointer_down() }
  }
}

pub fn drag(tab: BrowserTab, points: [(F64, F64)]) {
  hold(tab, points)
  tab.pointer_up()
}

pub fn draw_level(tab: BrowserTab, y: F64) { drag(tab, [(300.0, y), (700.0, y)]) }

pub fn tally(tab: BrowserTab) -> Text { tab.texts(css(".tally")).join("") }

// How far down the window the middle of each ink line is, to the nearest pixel, from the top.
pub fn ink_heights(tab: BrowserTab) -> List<Int> {
  tab.bounding_boxes(css(".paper .ink"))
    .map(box => (box.y + box.height / 2.0).round().to_int_clamped())
    .sorted()
}
