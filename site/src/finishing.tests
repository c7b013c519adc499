// Trim, Neaten and the joining of ends, as someone uses them on the page.
import test_tabs { BrowserTab, becomes_true, css }
import ./bezier { polyline }
import ./geometry { Point }
import ./helpers/generated { Zoom }
import ./helpers/inks { is_inked_at, look_like, lowest }
import ./helpers/readback { parts_of }
import ./helpers/scenes { clean_box, posts, room, rough_box, sun_and_horizon }
import ./helpers/shapes { line }
import ./helpers/steps {
  all_shown, comes_to, drag, draw, hold, open_blank_sheet, open_drawing, path_of, saved_paths,
  shown, tally,
}

with test_tabs

const across_horizon = [(400.0, 340.0), (400.0, 380.0)]

fn is_behind_the_sun(horizon: [List<Point>]) -> Bool {
  look_like(
    horizon,
    [line(200.0, 360.0, 321.0, 360.0), line(479.0, 360.0, 600.0, 360.0)],
    within: 2.0,
  )
}

test "Trim shows what will go, bares it on the page and in the SVG, and is one step to undo" {
  set_time_limit(120s)
  tab = open_drawing(sun_and_horizon())
  tab.press("t")
  hold(tab, across_horizon)
  going = parts_of(path_of(tab, ".preview .going"))
  expect look_like(going, [line(321.0, 360.0, 479.0, 360.0)], within: 2.0)
  expect is_inked_at(shown(tab, 2), 400.0, 360.0)
  tab.pointer_up()
  expect is_behind_the_sun(shown(tab, 2)) and tally(tab) == "2 strokes, 2 lines"
  expect tab.count(css(`.ghost-line[d="M200 360L600 360"]`)) == 1
  expect saved_paths(tab) == [1, 2].map(nth => path_of(tab, ".ink:nth-child({nth})"))

  hold(tab, across_horizon)
  expect parts_of(path_of(tab, ".preview .returning")) == going
  tab.pointer_up()
  expect look_like(shown(tab, 2), [sun_and_horizon()[1]])
  tab.click("Undo")
  expect is_behind_the_sun(shown(tab, 2))
  tab.click("Undo")
  expect look_like(shown(tab, 2), [sun_and_horizon()[1]]) and tally(tab) == "2 strokes, 2 lines"
}

test "the page points to Lift for a line with no junction, even if the flick trims another" {
  tab = open_drawing(posts())
  tab.click("Trim")
  trims_another = each(false, true)
  drag(tab, [(480.0, 300.0), (if trims_another { 620.0 } else { 520.0 }, 300.0)])
  expect tab.is_visible("A line with no junction can't be trimmed. Use Lift to take its ink off.")
  expect look_like(shown(tab, 4), [posts()[3]])
  expect is_inked_at(shown(tab, 5), 600.0, 300.0) != trims_another
}

test "what's trimmed stays so after a reload, and at any eagerness" {
  set_time_limit(120s)
  tab = open_drawing(sun_and_horizon())
  tab.click("Trim")
  drag(tab, across_horizon)
  trimmed = saved_paths(tab)
  tab.reload()
  expect comes_to(tab, "2 strokes, 2 lines")
  for eagerness in ["5", "0", "10"] {
    tab.type("Eagerness", eagerness)
    expect is_behind_the_sun(shown(tab, 2)) and saved_paths(tab).sorted() == trimmed.sorted()
  }
}

test "Neaten makes a box in one step, says how many ends it changed, and leaves the ghosts" {
  set_time_limit(120s)
  tab = open_drawing(rough_box())
  tab.click("Neaten")
  expect tab.is_visible("Neaten changed 8 ends.") and tally(tab) == "4 strokes, 4 lines"
  expect look_like(all_shown(tab), [clean_box()])
  expect look_like(saved_paths(tab).flat_map(data => parts_of(data)), [clean_box()])
  for side in rough_box() {
    expect tab.count(css(".ghost-line[d=\"{polyline(side)}\"]")) == 1
  }

  tab.press("n")
  expect tab.is_visible("Neaten changed 0 ends.") and look_like(all_shown(tab), [clean_box()])
  tab.click("Undo")
  expect look_like(all_shown(tab), rough_box())
}

test "Neaten gives the same answer at any zoom" {
  tab = open_drawing(posts())
  tab.click(each("Zoom in", "Zoom out"))
  tab.click("Neaten")
  expect tab.is_visible("Neaten changed 2 ends.") and feet_shown(tab) == [400, 400, 370, 430]
}

// How far down each post goes, to the nearest pixel.
fn feet_shown(tab: BrowserTab) -> List<Int> { [2, 3, 4, 5].map(nth => lowest(shown(tab, nth))) }

test "flicks put ends back, and Neaten leaves them even after a reload" {
  set_time_limit(120s)
  tab = open_drawing(posts())
  tab.click("Neaten")
  tab.click("Trim")
  hold(tab, [(280.0, 395.0), (320.0, 395.0)])
  expect look_like(parts_of(path_of(tab, ".preview .going")), [line(300.0, 390.0, 300.0, 400.0)])
  tab.pointer_up()
  for (x, y) in [(600.0, 420.0), (400.0, 410.0)] { drag(tab, [(x - 20.0, y), (x + 20.0, y)]) }
  tab.reload()
  expect comes_to(tab, "5 strokes, 5 lines")
  tab.click("Neaten")
  expect tab.is_visible("Neaten changed 0 ends.") and tab.is_disabled("Undo")
  expect feet_shown(tab) == [390, 415, 370, 400]
}

test "with the switch on, posts end on the ground as they're drawn, with no message" {
  set_time_limit(120s)
  tab = open_drawing(posts()[..1], neatens_strokes: true)
  for i, foot in [400, 400, 370, 430] {
    draw(tab, posts()[i + 1])
    expect lowest(shown(tab, i + 2)) == foot and tab.texts(css(".toasts")).join("").is_blank()
  }

  expect tally(tab) == "5 strokes, 5 lines"
  for trace in posts() {
    expect tab.count(css(".ghost-line[d=\"{polyline(trace)}\"]")) == 1
  }

  tab.click("Neaten")
  expect tab.has_text(css(".toasts"), "Neaten changed 0 ends.")
}

test "a post that's gone over is mended again, and Undo takes a stroke and its mending together" {
  set_time_limit(120s)
  tab = open_drawing(
    posts()[..2].list() + [line(306.0, 250.0, 306.0, 412.0)],
    neatens_strokes: true,
  )
  moved = shown(tab, 2)
  expect look_like(moved, [line(304.0, 250.0, 304.0, 400.0)], within: 2.0) and lowest(moved) == 400
  tab.click("Undo")
  expect tally(tab) == "2 strokes, 2 lines"
  expect look_like(shown(tab, 2), [line(300.0, 250.0, 300.0, 400.0)])
  tab.click("Undo")
  expect tally(tab) == "1 stroke, 1 line" and look_like(all_shown(tab), posts()[..1])
  for _ in 0..2 { tab.click("Redo") }
  expect shown(tab, 2) == moved
}

test "a rung that's mended as it's drawn stays so in the SVG, after a reload and at any eagerness" {
  set_time_limit(120s)
  uprights = [300.0, 500.0].map(x => line(x, 200.0, x, 400.0))
  ladder = uprights + [line(300.0, 300.0, 500.0, 300.0)]
  tab = open_drawing(uprights + [line(290.0, 300.0, 488.0, 300.0)], neatens_strokes: true)
  expect look_like(saved_paths(tab).flat_map(data => parts_of(data)), ladder)
  tab.reload()
  expect comes_to(tab, "3 strokes, 3 lines")
  for eagerness in ["5", "0", "10"] {
    tab.type("Eagerness", eagerness)
    expect look_like(all_shown(tab), ladder)
  }
}

test "the switch starts off, is remembered, and changes nothing on the sheet" {
  set_time_limit(120s)
  tab = open_drawing(posts()[..2])
  tab.click("Pen")
  expect not tab.is_checked("Neaten as I draw") and lowest(shown(tab, 2)) == 390
  tab.click("Neaten as I draw")
  tab.press("escape")
  expect lowest(shown(tab, 2)) == 390
  tab.click("Undo")
  expect tally(tab) == "1 stroke, 1 line"
  tab.click("Redo")
  tab.reload()
  expect comes_to(tab, "2 strokes, 2 lines")
  tab.click("Pen")
  expect tab.is_checked("Neaten as I draw") and lowest(shown(tab, 2)) == 390
  tab.press("escape")
  tab.click("Neaten")
  expect tab.is_visible("Neaten changed 1 end.")
}

test "a key turns the switch on and off, and says which" {
  set_time_limit(120s)
  tab = open_drawing(posts()[..1])
  for (nth, state, foot) in [(2, "on", 400), (3, "off", 415)] {
    tab.press("a")
    expect tab.is_visible("Neaten as I draw is {state}.")
    draw(tab, posts()[nth - 1])
    expect lowest(shown(tab, nth)) == foot
  }

  tab.click("Help")
  expect tab.has_text(css(".help .shortcuts"), "Neaten as I draw")
}

test "neither eagerness nor Replay mends an end while the switch is on" {
  set_time_limit(120s)
  tab = open_drawing(posts())
  tab.press("a")
  tab.click("Replay")
  expect becomes_true(5s, () => tab.count(css(".ink")) == 3)
  expect lowest(shown(tab, 2)) == 390
  tab.type("Eagerness", "6")
  expect feet_shown(tab) == [390, 415, 370, 430]
}

test "a pen that was chosen before there was a switch is kept, and the switch is off" {
  tab = open_blank_sheet()
  tab.store(:local, "preferences", `{"pen":{"nib":"liner","weight":10}}`)
  tab.reload()
  tab.click("Pen")
  expect tab.value("Weight") == "10" and not tab.is_checked("Neaten as I draw")
}

test "a room's top is joined on the page, in the SVG, after a reload and at any eagerness" {
  set_time_limit(120s)
  tab = open_drawing(room())
  joined = [room()[0].reversed() + room()[1]]
  tab.click("Merge")
  drag(tab, [(280.0, 320.0), (720.0, 320.0)])
  expect tab.is_visible("Flick from the end of one line to the end of the other.")
  drag(tab, [(460.0, 200.0), (520.0, 200.0)])
  expect tally(tab) == "2 strokes, 1 line" and look_like(all_shown(tab), joined)
  tab.click("Draw")
  draw(tab, line(300.0, 250.0, 300.0, 400.0))
  tab.reload()
  expect comes_to(tab, "3 strokes, 1 line")
  for eagerness in ["5", "0", "10"] {
    tab.type("Eagerness", eagerness)
    expect look_like(all_shown(tab), joined)
  }

  expect look_like(saved_paths(tab).flat_map(data => parts_of(data)), joined)
}

test "Undo parts a room's halves again, and Redo gives the very same joined line" {
  tab = open_drawing(room())
  tab.click("Merge")
  drag(tab, [(460.0, 200.0), (520.0, 200.0)])
  joined = path_of(tab, ".ink")
  tab.click("Undo")
  expect tally(tab) == "2 strokes, 2 lines" and look_like(all_shown(tab), room())
  tab.click("Redo")
  expect tally(tab) == "2 strokes, 1 line" and path_of(tab, ".ink") == joined
}

test "ends that are too far apart aren't merged, the page says why, and there's no step to undo" {
  halves = [line(200.0, 300.0, 400.0, 300.0), line(500.0, 300.0, 700.0, 300.0)]
  tab = open_drawing(halves)
  tab.click("Merge")
  drag(tab, [(400.0, 300.0), (500.0, 300.0)])
  expect tab.is_visible("Those are too far apart to be one line.")
  expect tally(tab) == "2 strokes, 2 lines"
  tab.click("Undo")
  expect tally(tab) == "1 stroke, 1 line" and look_like(all_shown(tab), halves[..1])
}
