import test_tabs { BrowserTab, css, wait }
import ./curve { Curve }
import ./helpers/inks { bluntness_of }
import ./helpers/readback { covers, parts_of }
import ./helpers/scenes { finger, roof }
import ./helpers/steps {
  choose_liner, comes_to, drag, draw_level, open_blank_sheet, saved_paths, tally,
}

with test_tabs

test "there's nothing to save until there's ink" {
  tab = open_blank_sheet()
  expect tab.is_disabled("Save")
  draw_level(tab, 300.0)
  expect tab.is_enabled("Save")
}

test "the SVG has the very line that's on the page, and no ghosts" {
  tab = open_blank_sheet()
  draw_level(tab, 300.0)
  draw_level(tab, 314.0)
  tab.click("Save")
  tab.click("Line art as SVG")
  [file] = tab.downloads() else panic("One file is saved.")
  expect file.name == "the-line-you-meant.svg"
  expect file.text().split_text("<path").list().size == 2
  expect file.text().contains("d=\"{tab.attribute(css(".ink"), "d") else "none"}\"")
}

test "README.md's example saves the SVG that it shows" {
  tab = open_blank_sheet()
  choose_liner(tab)
  for y in [300.0, 314.0] { draw_level(tab, y) }
  tab.click("Save")
  tab.click("Line art as SVG")
  expect tab.downloads()[0].text() == """
    <svg xmlns="http://www.w3.org/2000/svg" viewBox="268 277 464 64" width="464" height="64">
    <g fill="none" stroke="#1c1a22" stroke-width="3.5" stroke-linecap="round" stroke-linejoin="round">
    <path d="M300 309.03C433.33 309.03 566.67 309.03 700 309.03"/>
    </g>
    </svg>

    """
}

test "a finger is one line on the page, after a reload, and in the SVG" {
  tab = open_blank_sheet()
  choose_liner(tab)
  for trace in finger() { drag(tab, trace.map(at => (at.x, at.y))) }
  inked = tab.attribute(css(".ink"), "d") else "none"
  expect tally(tab) == "3 strokes, 1 line"
  expect ["300 400", "330 400"].all(end => inked.starts_with("M{end}") or inked.ends_with(end))
  tab.reload()
  expect comes_to(tab, "3 strokes, 1 line")
  tab.click("Save")
  tab.click("Line art as SVG")
  expect tab.downloads()[0].text().contains("d=\"{inked}\"")
}

test "a roof comes to a point on the page and in the SVG, with either pen" {
  tab = open_blank_sheet()
  drag(tab, roof().map(at => (at.x, at.y)))
  brushed = saved_paths(tab)[0]
  expect tab.attribute(css(".ink"), "d") == brushed and covers(brushed, roof()[1])
  choose_liner(tab)
  lined = saved_paths(tab)[0]
  expect tab.attribute(css(".ink"), "d") == lined
  expect bluntness_of(Curve.through(parts_of(lined)[0], 0.25), roof()) <= 2.5
}

test "the pen that's chosen draws the page and the file, and is remembered" {
  tab = open_blank_sheet()
  draw_level(tab, 300.0)
  tab.click("Pen")
  tab.click("Liner")
  tab.type("Weight", "10")
  tab.press("escape")
  expect tab.attribute(css(".ink"), "d") == "M300 300C433.33 300 566.67 300 700 300"
  tab.click("Save")
  tab.click("Line art as SVG")
  expect tab.downloads()[0].text().contains(`stroke-width="7"`)
  tab.reload()
  expect tab.attribute(css(".inks.liner"), "stroke-width") == "7"
}

test "the PNG is cropped to the ink and its margin, at three times the size" {
  tab = open_blank_sheet()
  draw_level(tab, 300.0)
  tab.click("Save")
  tab.click("Picture as PNG")
  wait(1s)
  picture = tab.downloads()[0].body
  expect picture[1..4] == "PNG".bytes
  expect picture.be32(16) == 464 * 3 and picture.be32(20) == 64 * 3
}

fn picture(tab: BrowserTab) -> List<u8> {
  tab.click("Save")
  tab.click("Picture as PNG")
  wait(1s)
  (tab.downloads().last() else panic("A file is saved.")).body
}

fn picture_of(heights: [F64], tab: BrowserTab) -> List<u8> {
  tab.click("New sheet")
  for y in heights { draw_level(tab, y) }
  picture(tab)
}

test "the PNG shows each line, wherever on the paper the drawing is" {
  tab = open_blank_sheet()
  two_lines = picture_of([200.0, 400.0], tab)
  expect picture_of([300.0, 500.0], tab) == two_lines
  expect picture_of([200.0, 300.0, 400.0], tab) != two_lines
}

test "the PNG has a dot that the liner drew" {
  tab = open_blank_sheet()
  choose_liner(tab)
  for y in [200.0, 400.0] { draw_level(tab, y) }
  without = picture(tab)
  drag(tab, [(500.0, 300.0)])
  expect picture(tab) != without
}
