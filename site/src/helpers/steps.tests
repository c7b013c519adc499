// What page tests do on the paper, and how they read it back.
import test_tabs { BrowserTab, becomes_true, css, open_tab }
import ../geometry { Point }
import ./inks { lowest }
import ./readback { parts_of }

// On a new sheet, the paper's units are the window's pixels.
pub fn open_blank_sheet() -> BrowserTab {
  tab = open_tab("/")
  tab.click("New sheet")
  tab
}

pub fn hold(tab: BrowserTab, points: [(F64, F64)]) {
  for i, (x, y) in points {
    tab.point_at(css(".paper"), x, y)
    if i == 0 { tab.pointer_down() }
  }
}

pub fn drag(tab: BrowserTab, points: [(F64, F64)]) {
  hold(tab, points)
  tab.pointer_up()
}

pub fn draw_level(tab: BrowserTab, y: F64) { drag(tab, [(300.0, y), (700.0, y)]) }

pub fn tally(tab: BrowserTab) -> Text { tab.texts(css(".tally")).join("") }

// How far down the window the middle of each ink line is, to the nearest pixel, from the top.
pub fn ink_heights(tab: BrowserTab) -> List<Int> {
  tab.bounding_boxes(css(".paper .ink"))
    .map(box => (box.y + box.height / 2.0).round().to_int_clamped())
    .sorted()
}

pub fn choose_liner(tab: BrowserTab) {
  tab.click("Pen")
  tab.click("Liner")
  tab.press("escape")
}

// The liner's paths are the middle of the ink, so they're easy to measure.
pub fn open_drawing(traces: [List<Point>], neatens_strokes: Bool = false) -> BrowserTab {
  tab = open_blank_sheet()
  tab.click("Pen")
  tab.click("Liner")
  if neatens_strokes { tab.click("Neaten as I draw") }
  tab.press("escape")
  for trace in traces { draw(tab, trace) }
  tab
}

pub fn draw(tab: BrowserTab, trace: [Point]) {
  spots = if trace.size > 60 { trace.chunks(4).map(chunk => chunk[0]) } else { trace.list() }
  drag(tab, spots.map(at => (at.x, at.y)))
}

pub fn path_of(tab: BrowserTab, selector: Str) -> Text {
  tab.attribute(css(selector), "d") else panic("It has a path.")
}

// The pieces of a line on the page. Lines are counted from 1, in the order that they were begun.
pub fn shown(tab: BrowserTab, nth: Int) -> List<List<Point>> {
  parts_of(path_of(tab, ".ink:nth-child({nth})"))
}

pub fn all_shown(tab: BrowserTab) -> List<List<Point>> {
  List.filled_by(tab.count(css(".ink")), i => i + 1).flat_map(nth => shown(tab, nth))
}

pub fn saved_paths(tab: BrowserTab) -> List<Text> {
  tab.click("Save")
  tab.click("Line art as SVG")
  file = (tab.downloads().last() else panic("A file is saved.")).text()
  file.split_text("<path d=\"").list()[1..].map(rest => Text(rest.cut('"').0))
}

pub fn comes_to(tab: BrowserTab, expected: Str) -> Bool {
  becomes_true(5s, () => tally(tab) == expected)
}

// How far down each of the posts goes, to the nearest pixel.
pub fn feet_shown(tab: BrowserTab) -> List<Int> { [2, 3, 4, 5].map(nth => lowest(shown(tab, nth))) }
