import json
import test_tabs { BrowserTab, becomes_true, css, open_tab, wait }
import ./geometry { point }
import ./helpers/shapes { line }
import ./helpers/steps { comes_to, drag, draw_level, hold, ink_heights, open_blank_sheet, tally }

with test_tabs

test "a sheet is there after a reload, with its split" {
  tab = open_blank_sheet()
  draw_level(tab, 300.0)
  draw_level(tab, 314.0)
  tab.click("Split")
  drag(tab, [(500.0, 270.0), (500.0, 360.0)])
  second_line = tab.attribute(css(".ink:last-child"), "d")
  tab.reload()
  expect comes_to(tab, "2 strokes, 2 lines")
  tab.type("Eagerness", "10")
  expect tab.attribute(css(".ink:last-child"), "d") == second_line
}

test "a stroke that was undone stays undone after a reload" {
  tab = open_blank_sheet()
  draw_level(tab, 300.0)
  draw_level(tab, 500.0)
  tab.click("Undo")
  tab.reload()
  expect comes_to(tab, "1 stroke, 1 line")
}

test "a stroke that was redone is there after a reload" {
  tab = open_blank_sheet()
  draw_level(tab, 300.0)
  tab.click("Undo")
  tab.click("Redo")
  tab.reload()
  expect comes_to(tab, "1 stroke, 1 line")
}

test "a new sheet leaves the last one in the sketchbook" {
  tab = open_blank_sheet()
  draw_level(tab, 300.0)
  draw_level(tab, 500.0)
  tab.click("New sheet")
  tab.click("New sheet")
  expect tally(tab) == "0 strokes, 0 lines" and tab.is_disabled("Undo")
  draw_level(tab, 400.0)
  tab.click("Sketchbook")
  expect tab.texts(css(".gallery .size")) == ["1 stroke", "2 strokes"]
  tab.click("Open sheet 2")
  expect tally(tab) == "2 strokes, 2 lines" and tab.is_disabled("Undo")
}

test "a sheet is only deleted if the artist is sure" {
  tab = open_blank_sheet()
  draw_level(tab, 300.0)
  tab.click("Sketchbook")
  tab.click("Delete sheet 1")
  tab.click("Cancel")
  expect tab.texts(css(".gallery .size")) == ["1 stroke"]
  tab.click("Delete sheet 1")
  tab.click("Delete")
  expect tab.is_visible("Every sheet that you draw on is kept here, in this browser.")
  tab.click("Close")
  expect tally(tab) == "0 strokes, 0 lines"
}

test "the example is only kept once it's been changed" {
  tab = open_blank_sheet()
  tab.click("Sketchbook")
  expect tab.count(css(".gallery .size")) == 0
  tab.click("Open the example")
  draw_level(tab, 90.0)
  tab.click("Sketchbook")
  expect tab.texts(css(".gallery .size")) == ["136 strokes"]
}

test "two tabs take turns on one sheet, and neither loses the other's strokes" {
  first = open_blank_sheet()
  draw_level(first, 200.0)
  second = open_tab("/")
  expect comes_to(second, "1 stroke, 1 line")
  draw_level(second, 500.0)
  expect comes_to(first, "2 strokes, 2 lines") and first.is_disabled("Undo")
  draw_level(first, 600.0)
  expect comes_to(second, "3 strokes, 3 lines")
}

test "a sheet that can't be read isn't saved over" {
  tab = open_blank_sheet()
  tab.store_file("sheets/torn", "not a sheet".bytes)
  tab.store(:local, "bookmark", `"torn"`)
  tab.reload()
  expect becomes_true(5s, () => tab.is_visible("Draw a line. Now draw it again."))
  draw_level(tab, 300.0)
  tab.reload()
  expect comes_to(tab, "1 stroke, 1 line")
  expect tab.stored_file("sheets/torn")?.text() == "not a sheet"
}

fn flock(birds: Int) -> Sheet {
  var sketch = Sketch()
  for bird in 0..birds {
    shift = point(F64(bird % 4) * 900.0, F64(bird / 4) * 650.0)
    for trace in example.traces() { sketch.draw(trace.map(each => each + shift), 1.0) }
  }

  Sheet.of(sketch, Moment.from_ms(0))
}

test "a sheet of a thousand strokes can be opened, drawn on, gathered again and neatened" {
  set_time_limit(120s)
  tab = open_blank_sheet()
  tab.store_file("sheets/flock", json.encode(flock(8)).bytes)
  tab.click("Sketchbook")
  tab.click("Open sheet 1")
  expect tally(tab) == "1,080 strokes, 144 lines"
  drag(tab, [(20.0, 100.0), (20.0, 300.0), (21.0, 400.0), (20.0, 500.0)])
  expect tally(tab) == "1,081 strokes, 145 lines"
  tab.type("Eagerness", "6")
  expect tally(tab) == "1,081 strokes, 145 lines"
  tab.click("Neaten")
  expect tally(tab) == "1,081 strokes, 145 lines" and tab.is_visible("Neaten changed 176 ends.")
}

// What another tab's save looks like, if it hadn't heard of this tab's latest stroke.
test "a stroke isn't lost to a save from a tab that hadn't seen it" {
  tab = open_blank_sheet()
  draw_level(tab, 200.0)
  key = json.decode<Text>(tab.stored(:local, "bookmark") else "")
  wait(1s)
  earlier = json.decode<Sheet>(tab.stored_file("sheets/{key}")?.text() else "")
  draw_level(tab, 400.0)
  wait(1s)

  // An older build of the page saves over the record that it has open.
  latest = json.decode<Text>(tab.stored(:local, "bookmark") else "")
  target = each(key, latest)
  var rival = earlier.sketch()
  if each(true, false) {
    rival.draw(line(300.0, 600.0, 700.0, 600.0), 1.0)
  } else {
    rival.regather(9)
  }

  tab.store_file("sheets/{target}", json.encode(Sheet.of(rival, earlier.changed)).bytes)
  wait(1s)
  expect tab.is_visible(
    "Another tab changed this sheet too, so the sketchbook now has both versions."
  )
  expect ink_heights(tab) == [200, 400]
  tab.reload()
  expect comes_to(tab, "2 strokes, 2 lines")
  tab.click("Sketchbook")
  expect tab.texts(css(".gallery .size"))
    == ["2 strokes", rival.strokes.size.with_noun("stroke", "strokes")]
}

test "two tabs that draw at the same moment both keep their strokes" {
  first = open_blank_sheet()
  draw_level(first, 200.0)
  second = open_tab("/")
  expect comes_to(second, "1 stroke, 1 line")
  wait(1s)
  hold(first, [(300.0, 400.0), (700.0, 400.0)])
  hold(second, [(300.0, 500.0), (700.0, 520.0)])
  first.pointer_up()
  second.pointer_up()
  expect comes_to(first, "3 strokes, 3 lines") and comes_to(second, "3 strokes, 3 lines")
}

test "a save that's held up doesn't take another tab's stroke when it lands" {
  first = open_blank_sheet()
  draw_level(first, 200.0)
  second = open_tab("/")
  expect comes_to(second, "1 stroke, 1 line")
  wait(1s)
  first.set_storage_full(true)
  draw_level(first, 300.0)
  wait(1s)
  first.set_storage_full(false)
  draw_level(second, 500.0)
  wait(1s)
  draw_level(first, 400.0)
  wait(1s)
  expect tally(first) == "3 strokes, 3 lines" and tally(second) == "2 strokes, 2 lines"
  first.click("Sketchbook")
  expect first.texts(css(".gallery .size")).sorted() == ["2 strokes", "3 strokes"]
}

test "a stroke that's undone in one tab goes from the other, and leaves no spare sheet" {
  first = open_blank_sheet()
  draw_level(first, 200.0)
  second = open_tab("/")
  expect comes_to(second, "1 stroke, 1 line")
  wait(1s)
  draw_level(second, 500.0)
  expect comes_to(first, "2 strokes, 2 lines")
  wait(1s)
  second.click("Undo")
  expect comes_to(first, "1 stroke, 1 line")
  first.click("Sketchbook")
  expect first.texts(css(".gallery .size")) == ["1 stroke"]
}

// Two tabs that both show a sheet of one stroke.
fn two_tabs() -> (BrowserTab, BrowserTab) {
  first = open_blank_sheet()
  draw_level(first, 200.0)
  wait(1s)
  second = open_tab("/")
  expect comes_to(second, "1 stroke, 1 line")
  (first, second)
}

// The stroke isn't saved until the tab's next change is.
fn draw_while_full(tab: BrowserTab, y: F64) {
  tab.set_storage_full(true)
  draw_level(tab, y)
  wait(1s)
  tab.set_storage_full(false)
}

fn sizes_kept() -> List<Text> {
  wait(1s)
  tab = open_tab("/")
  wait(1s)
  tab.click("Sketchbook")
  tab.texts(css(".gallery .size")).sorted()
}

test "a save that's held up doesn't take the stroke of a tab that has closed or moved on" {
  set_time_limit(120s)
  (first, second) = two_tabs()
  draw_while_full(first, 300.0)
  draw_level(second, 500.0)
  wait(1s)
  if each(true, false) { second.close() } else { second.click("New sheet") }
  draw_level(first, 400.0)
  expect sizes_kept() == ["2 strokes", "3 strokes"]
}

test "undoing a whole sheet doesn't take a stroke that another tab has added" {
  set_time_limit(120s)
  (first, second) = two_tabs()
  draw_while_full(first, 300.0)
  draw_level(second, 500.0)
  wait(1s)
  first.set_storage_full(true)
  first.click("Undo")
  wait(1s)
  first.set_storage_full(false)
  first.click("Undo")
  expect sizes_kept() == ["2 strokes"]
}

test "a save that fails leaves the last one to be opened" {
  tab = open_blank_sheet()
  draw_level(tab, 200.0)
  wait(1s)
  draw_while_full(tab, 300.0)
  tab.close()
  expect comes_to(open_tab("/"), "1 stroke, 1 line")
}

test "two tabs on different sheets leave each other alone" {
  set_time_limit(120s)
  (first, second) = two_tabs()
  second.click("New sheet")
  first.press("-")
  for y in [300.0, 400.0] {
    draw_level(first, y)
    first.hide()
    draw_level(second, y)
    wait(1s)
    first.show()
  }

  expect first.is_enabled("Undo") and second.is_enabled("Undo")
  expect sizes_kept() == ["2 strokes", "3 strokes"]
}

test "a sheet from before there were versions is still one sheet when it's drawn on" {
  tab = open_blank_sheet()
  tab.store_file(
    "sheets/old",
    `{"strokes":[{"moves":[0,0,4000,0],"grain":1,"bundle":0,"status":"gathered"}],"eagerness":5,"changed":"2027-01-02T00:00:00Z","based_on":"2027-01-01T00:00:00Z"}`.bytes,
  )
  tab.store(:local, "bookmark", `"old"`)
  tab.reload()
  expect comes_to(tab, "1 stroke, 1 line")
  draw_level(tab, 200.0)
  expect sizes_kept() == ["2 strokes"]
}
