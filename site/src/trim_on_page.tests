// Trim, as someone uses it on the page.
import test_tabs { css }
import ./geometry { Point }
import ./helpers/inks { is_inked_at, look_like }
import ./helpers/readback { parts_of }
import ./helpers/scenes { posts, sun_and_horizon }
import ./helpers/shapes { line }
import ./helpers/steps { comes_to, drag, hold, open_drawing, path_of, saved_paths, shown, tally }

with test_tabs

const across_horizon = [(400.0, 340.0), (400.0, 380.0)]

fn is_behind_the_sun(horizon: [List<Point>]) -> Bool {
  look_like(
    horizon,
    [line(200.0, 360.0, 321.0, 360.0), line(479.0, 360.0, 600.0, 360.0)],
    within: 2.0,
  )
}

test "Trim shows what will go, bares it on the page and in the SVG, and is one step to undo" {
  set_time_limit(120s)
  tab = open_drawing(sun_and_horizon())
  tab.press("t")
  hold(tab, across_horizon)
  going = parts_of(path_of(tab, ".preview .going"))
  expect look_like(going, [line(321.0, 360.0, 479.0, 360.0)], within: 2.0)
  expect is_inked_at(shown(tab, 2), 400.0, 360.0)
  tab.pointer_up()
  expect is_behind_the_sun(shown(tab, 2)) and tally(tab) == "2 strokes, 2 lines"
  expect tab.count(css(`.ghost-line[d="M200 360L600 360"]`)) == 1
  expect saved_paths(tab) == [1, 2].map(nth => path_of(tab, ".ink:nth-child({nth})"))

  hold(tab, across_horizon)
  expect parts_of(path_of(tab, ".preview .returning")) == going
  tab.pointer_up()
  expect look_like(shown(tab, 2), [sun_and_horizon()[1]])
  tab.click("Undo")
  expect is_behind_the_sun(shown(tab, 2))
  tab.click("Undo")
  expect look_like(shown(tab, 2), [sun_and_horizon()[1]]) and tally(tab) == "2 strokes, 2 lines"
}

test "the page points to Lift for a line with no junction, even if the flick trims another" {
  set_time_limit(120s)
  tab = open_drawing(posts())
  tab.click("Trim")
  trims_another = each(false, true)
  drag(tab, [(480.0, 300.0), (if trims_another { 620.0 } else { 520.0 }, 300.0)])
  expect tab.is_visible("A line with no junction can't be trimmed. Use Lift to take its ink off.")
  expect look_like(shown(tab, 4), [posts()[3]])
  expect is_inked_at(shown(tab, 5), 600.0, 300.0) != trims_another
}

test "what's trimmed stays so after a reload, and at any eagerness" {
  set_time_limit(120s)
  tab = open_drawing(sun_and_horizon())
  tab.click("Trim")
  drag(tab, across_horizon)
  trimmed = saved_paths(tab)
  tab.reload()
  expect comes_to(tab, "2 strokes, 2 lines")
  for eagerness in ["5", "0", "10"] {
    tab.type("Eagerness", eagerness)
    expect is_behind_the_sun(shown(tab, 2)) and saved_paths(tab).sorted() == trimmed.sorted()
  }
}
