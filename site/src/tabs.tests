// Several tabs at work on the same sheets, with saves that land late.
import random
import test_tabs { BrowserTab, css, open_tab, wait }
import ./helpers/steps { drag, open_blank_sheet }

with test_tabs

type Act = draw | undo | new_sheet | open_newest | delete | reopen

// A tab is behind from when a save of its own fails until its next one.
type Seat { tab: BrowserTab, is_behind: Bool = false }

// Each stroke is a dot in a place of its own, so its path tells it from the others.
fn dots_on_desk(tab: BrowserTab) -> List<Text> {
  List.filled_by(
    tab.count(css(".ghost-line")),
    i => tab.attribute(css(".bundle:nth-child({i + 1}) .ghost-line"), "d") else panic("No path."),
  )
}

fn dots_in_sketchbook(tab: BrowserTab) -> Text {
  tab.click("Sketchbook")
  paths = List.filled_by(
    tab.count(css(".gallery li")),
    i => tab.attribute(css(".gallery li:nth-child({i + 1}) .thumbnail path"), "d")
      else panic("No path."),
  )

  paths.join("")
}

fn draw_dot(tab: BrowserTab, serial: Int) -> Text {
  drag(tab, [(100.0 + 13.0 * F64(serial), 200.0 + 7.0 * F64(serial))])
  dots_on_desk(tab).last() else panic("A dot has just been drawn.")
}

// `owed` has the dots that have been drawn, and that nobody has seen and then undone or deleted.
fn perform(act: Act, edit seat: Seat, serial: Int, edit owed: List<Text>) {
  tab = seat.tab
  seen = dots_on_desk(tab)
  match act {
    :draw => {
      owed.push(draw_dot(tab, serial))
      seat.is_behind = false
    }
    :undo => {
      tab.press("ctrl+z")
      left = dots_on_desk(tab)
      owed.retain(dot => left.has(dot) or not seen.has(dot))
    }
    :new_sheet => tab.click("New sheet")
    :open_newest => {
      tab.click("Sketchbook")
      tab.click(if tab.count(css(".gallery li")) > 0 { "Open sheet 1" } else { "Close" })
    }
    :delete => {
      tab.click("Sketchbook")
      if tab.count(css(".gallery .open")) > 0 {
        tab.click(css(".gallery .open .icon"))
        tab.click("Delete")
        owed.retain(dot => not seen.has(dot))
      }

      tab.click("Close")
    }
    // The browser would warn someone who closed a tab that's behind.
    :reopen => if not seat.is_behind { tab.reload() }
  }
}

test "a stroke only goes if a tab that showed it undoes it or deletes its sheet" {
  set_time_limit(120s)
  var dice = random.new(each(1..=8)), first = open_blank_sheet()
  var owed: List<Text> = [draw_dot(first, 0)]
  wait(1s)
  var seats = [first, open_tab("/")].map(tab => Seat { tab })
  for serial in 1..=8 {
    wait(500ms)
    edit seat = seats[dice.below(2)]
    act = if dice.chance(0.5) { Act.draw } else { Act.all[dice.below(Act.all.size)] }
    is_full = act != :reopen and dice.chance(0.4)
    seat.tab.set_storage_full(is_full)
    perform(act, edit seat, serial, edit owed)
    wait(500ms)
    seat.tab.set_storage_full(false)
    if is_full { seat.is_behind = true }
  }

  for i, seat in seats {
    owed.push(draw_dot(seat.tab, 9 + i))
    wait(1s)
    seat.tab.close()
  }

  last = open_tab("/")
  wait(1s)
  kept = dots_in_sketchbook(last)
  expect owed.filter(dot => not kept.contains(dot)) == []
}
