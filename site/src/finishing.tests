// Trim and Neaten, as someone uses them on the page.
import test_tabs { BrowserTab, becomes_true, css }
import ./bezier { polyline }
import ./geometry { Point }
import ./readback { parts_of }
import ./scenes { clean_box, is_inked_at, look_like, lowest, posts, rough_box, sun_and_horizon }
import ./shapes { line }
import ./steps { drag, hold, open_blank_sheet, tally }

with test_tabs

const across_horizon = [(400.0, 340.0), (400.0, 380.0)]

// The liner's paths are the middle of the ink, so they're easy to measure.
fn open_drawing(traces: [List<Point>]) -> BrowserTab {
  tab = open_blank_sheet()
  tab.click("Pen")
  tab.click("Liner")
  tab.press("escape")
  for trace in traces {
    spots = if trace.size > 60 { trace.chunks(4).map(chunk => chunk[0]) } else { trace }
    drag(tab, spots.map(at => (at.x, at.y)))
  }

  tab
}

fn path_of(tab: BrowserTab, selector: Str) -> Text {
  tab.attribute(css(selector), "d") else panic("It has a path.")
}

// The pieces of a line on the page. Lines are counted from 1, in the order that they were begun.
fn shown(tab: BrowserTab, nth: Int) -> List<List<Point>> {
  parts_of(path_of(tab, ".ink:nth-child({nth})"))
}

fn saved_paths(tab: BrowserTab) -> List<Text> {
  tab.click("Save")
  tab.click("Line art as SVG")
  file = (tab.downloads().last() else panic("A file is saved.")).text()
  file.split_text("<path d=\"").list()[1..].map(rest => Text(rest.cut('"').0))
}

fn is_behind_the_sun(horizon: [List<Point>]) -> Bool {
  look_like(
    horizon,
    [line(200.0, 360.0, 321.0, 360.0), line(479.0, 360.0, 600.0, 360.0)],
    within: 2.0,
  )
}

test "Trim shows what will go, bares it on the page and in the SVG, and is one step to undo" {
  set_time_limit(120s)
  tab = open_drawing(sun_and_horizon())
  tab.press("t")
  hold(tab, across_horizon)
  going = parts_of(path_of(tab, ".preview .going"))
  expect look_like(going, [line(321.0, 360.0, 479.0, 360.0)], within: 2.0)
  expect is_inked_at(shown(tab, 2), 400.0, 360.0)
  tab.pointer_up()
  expect is_behind_the_sun(shown(tab, 2)) and tally(tab) == "2 strokes, 2 lines"
  expect tab.count(css(`.ghost-line[d="M200 360L600 360"]`)) == 1
  expect saved_paths(tab) == [1, 2].map(nth => path_of(tab, ".ink:nth-child({nth})"))

  hold(tab, across_horizon)
  expect parts_of(path_of(tab, ".preview .returning")) == going
  tab.pointer_up()
  expect look_like(shown(tab, 2), [sun_and_horizon()[1]])
  tab.click("Undo")
  expect is_behind_the_sun(shown(tab, 2))
  tab.click("Undo")
  expect look_like(shown(tab, 2), [sun_and_horizon()[1]]) and tally(tab) == "2 strokes, 2 lines"
}

test "the page points to Lift for a line with no junction, even if the flick trims another" {
  tab = open_drawing(posts())
  tab.click("Trim")
  trims_another = each(false, true)
  drag(tab, [(480.0, 300.0), (if trims_another { 620.0 } else { 520.0 }, 300.0)])
  expect tab.is_visible("A line with no junction can't be trimmed. Use Lift to take its ink off.")
  expect look_like(shown(tab, 4), [posts()[3]])
  expect is_inked_at(shown(tab, 5), 600.0, 300.0) != trims_another
}

test "what's trimmed stays so after a reload, and at any eagerness" {
  set_time_limit(120s)
  tab = open_drawing(sun_and_horizon())
  tab.click("Trim")
  drag(tab, across_horizon)
  trimmed = saved_paths(tab)
  tab.reload()
  expect becomes_true(5s, () => tally(tab) == "2 strokes, 2 lines")
  for eagerness in ["5", "0", "10"] {
    tab.type("Eagerness", eagerness)
    expect is_behind_the_sun(shown(tab, 2)) and saved_paths(tab).sorted() == trimmed.sorted()
  }
}

fn all_shown(tab: BrowserTab) -> List<List<Point>> {
  List.filled_by(tab.count(css(".ink")), i => i + 1).flat_map(nth => shown(tab, nth))
}

test "Neaten makes a box in one step, says how many ends it changed, and leaves the ghosts" {
  set_time_limit(120s)
  tab = open_drawing(rough_box())
  tab.click("Neaten")
  expect tab.is_visible("Neaten changed 8 ends.") and tally(tab) == "4 strokes, 4 lines"
  expect look_like(all_shown(tab), [clean_box()])
  expect look_like(saved_paths(tab).flat_map(data => parts_of(data)), [clean_box()])
  for side in rough_box() {
    expect tab.count(css(".ghost-line[d=\"{polyline(side)}\"]")) == 1
  }

  tab.press("n")
  expect tab.is_visible("Neaten changed 0 ends.") and look_like(all_shown(tab), [clean_box()])
  tab.click("Undo")
  expect look_like(all_shown(tab), rough_box())
}

test "Neaten gives the same answer at any zoom" {
  tab = open_drawing(posts())
  tab.click(each("Zoom in", "Zoom out"))
  tab.click("Neaten")
  expect tab.is_visible("Neaten changed 2 ends.") and feet_shown(tab) == [400, 400, 370, 430]
}

// How far down each post goes, to the nearest pixel.
fn feet_shown(tab: BrowserTab) -> List<Int> { [2, 3, 4, 5].map(nth => lowest(shown(tab, nth))) }

test "flicks put ends back, and Neaten leaves them even after a reload" {
  set_time_limit(120s)
  tab = open_drawing(posts())
  tab.click("Neaten")
  tab.click("Trim")
  hold(tab, [(280.0, 395.0), (320.0, 395.0)])
  expect look_like(parts_of(path_of(tab, ".preview .going")), [line(300.0, 390.0, 300.0, 400.0)])
  tab.pointer_up()
  for (x, y) in [(600.0, 420.0), (400.0, 410.0)] { drag(tab, [(x - 20.0, y), (x + 20.0, y)]) }
  tab.reload()
  expect becomes_true(5s, () => tally(tab) == "5 strokes, 5 lines")
  tab.click("Neaten")
  expect tab.is_visible("Neaten changed 0 ends.") and tab.is_disabled("Undo")
  expect feet_shown(tab) == [390, 415, 370, 400]
}
