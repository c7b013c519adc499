// Neaten as I draw, as someone uses it on the page.
import test_tabs { becomes_true, css }
import ./bezier { polyline }
import ./helpers/inks { look_like, lowest }
import ./helpers/readback { parts_of }
import ./helpers/scenes { posts }
import ./helpers/shapes { line }
import ./helpers/steps {
  all_shown, comes_to, draw, feet_shown, open_blank_sheet, open_drawing, saved_paths, shown, tally,
}

with test_tabs

test "with the switch on, posts end on the ground as they're drawn, with no message" {
  set_time_limit(120s)
  tab = open_drawing(posts()[..1], neatens_strokes: true)
  for i, foot in [400, 400, 370, 430] {
    draw(tab, posts()[i + 1])
    expect lowest(shown(tab, i + 2)) == foot and tab.texts(css(".toasts")).join("").is_blank()
  }

  expect tally(tab) == "5 strokes, 5 lines"
  for trace in posts() {
    expect tab.count(css(".ghost-line[d=\"{polyline(trace)}\"]")) == 1
  }

  tab.click("Neaten")
  expect tab.has_text(css(".toasts"), "Neaten changed 0 ends.")
}

test "a post that's gone over is mended again, and Undo takes a stroke and its mending together" {
  set_time_limit(120s)
  tab = open_drawing(
    posts()[..2].list() + [line(306.0, 250.0, 306.0, 412.0)],
    neatens_strokes: true,
  )
  moved = shown(tab, 2)
  expect look_like(moved, [line(304.0, 250.0, 304.0, 400.0)], within: 2.0) and lowest(moved) == 400
  tab.click("Undo")
  expect tally(tab) == "2 strokes, 2 lines"
  expect look_like(shown(tab, 2), [line(300.0, 250.0, 300.0, 400.0)])
  tab.click("Undo")
  expect tally(tab) == "1 stroke, 1 line" and look_like(all_shown(tab), posts()[..1])
  for _ in 0..2 { tab.click("Redo") }
  expect shown(tab, 2) == moved
}

test "a rung that's mended as it's drawn stays so in the SVG, after a reload and at any eagerness" {
  set_time_limit(120s)
  uprights = [300.0, 500.0].map(x => line(x, 200.0, x, 400.0))
  ladder = uprights + [line(300.0, 300.0, 500.0, 300.0)]
  tab = open_drawing(uprights + [line(290.0, 300.0, 488.0, 300.0)], neatens_strokes: true)
  expect look_like(saved_paths(tab).flat_map(data => parts_of(data)), ladder)
  tab.reload()
  expect comes_to(tab, "3 strokes, 3 lines")
  for eagerness in ["5", "0", "10"] {
    tab.type("Eagerness", eagerness)
    expect look_like(all_shown(tab), ladder)
  }
}

test "the switch starts off, is remembered, and changes nothing on the sheet" {
  set_time_limit(120s)
  tab = open_drawing(posts()[..2])
  tab.click("Pen")
  expect not tab.is_checked("Neaten as I draw") and lowest(shown(tab, 2)) == 390
  tab.click("Neaten as I draw")
  tab.press("escape")
  expect lowest(shown(tab, 2)) == 390
  tab.click("Undo")
  expect tally(tab) == "1 stroke, 1 line"
  tab.click("Redo")
  tab.reload()
  expect comes_to(tab, "2 strokes, 2 lines")
  tab.click("Pen")
  expect tab.is_checked("Neaten as I draw") and lowest(shown(tab, 2)) == 390
  tab.press("escape")
  tab.click("Neaten")
  expect tab.is_visible("Neaten changed 1 end.")
}

test "a key turns the switch on and off, and says which" {
  set_time_limit(120s)
  tab = open_drawing(posts()[..1])
  for (nth, state, foot) in [(2, "on", 400), (3, "off", 415)] {
    tab.press("a")
    expect tab.is_visible("Neaten as I draw is {state}.")
    draw(tab, posts()[nth - 1])
    expect lowest(shown(tab, nth)) == foot
  }

  tab.click("Help")
  expect tab.has_text(css(".help .shortcuts"), "Neaten as I draw")
}

test "neither eagerness nor Replay mends an end while the switch is on" {
  set_time_limit(120s)
  tab = open_drawing(posts())
  tab.press("a")
  tab.click("Replay")
  expect becomes_true(5s, () => tab.count(css(".ink")) == 3)
  expect lowest(shown(tab, 2)) == 390
  tab.type("Eagerness", "6")
  expect feet_shown(tab) == [390, 415, 370, 430]
}

test "a pen that was chosen before there was a switch is kept, and the switch is off" {
  tab = open_blank_sheet()
  tab.store(:local, "preferences", `{"pen":{"nib":"liner","weight":10}}`)
  tab.reload()
  tab.click("Pen")
  expect tab.value("Weight") == "10" and not tab.is_checked("Neaten as I draw")
}
