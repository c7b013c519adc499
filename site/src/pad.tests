// The whole page, against a plain count of the strokes that each sheet should have.
import random
import test_tabs { BrowserTab, becomes_true, css, wait }
import ./helpers/steps { draw_level, open_blank_sheet }

with test_tabs

type Act = draw | undo | redo | new_sheet | open_oldest | delete_oldest | reload

// The sheets go from the one that was changed longest ago. A blank sheet isn't among them.
type Model { sheets: List<Int> = [], open: Int? = none, past: Int = 0, future: Int = 0 }

fn Model.on_desk(self) -> Int {
  if @open is some(at) { @sheets[at] } else { 0 }
}

fn Model.add(edit self, strokes: Int) {
  total = @on_desk() + strokes
  if @open.take() is some(at) { _ = @sheets.remove(at) }
  if total > 0 {
    @open = @sheets.size
    @sheets.push(total)
  }

  (@past, @future) = (@past + strokes, @future - strokes)
}

fn Model.turn_to(edit self, at: Int?) { self = Model { sheets: @sheets, open: at } }

fn perform(act: Act, tab: BrowserTab, edit model: Model) {
  match act {
    :draw => {
      draw_level(tab, 200.0 + 40.0 * F64(model.on_desk() % 8))
      model.add(1)
      model.future = 0
    }
    :undo => {
      tab.press("ctrl+z")
      if model.past > 0 { model.add(-1) }
    }
    :redo => {
      tab.press("ctrl+shift+z")
      if model.future > 0 { model.add(1) }
    }
    :new_sheet => {
      tab.click("New sheet")
      model.turn_to(none)
    }
    :open_oldest => if not model.sheets.is_empty() {
      tab.click("Sketchbook")
      tab.click("Open sheet {model.sheets.size}")
      if model.open != 0 { model.turn_to(0) }
    }
    :delete_oldest => if not model.sheets.is_empty() {
      tab.click("Sketchbook")
      tab.click("Delete sheet {model.sheets.size}")
      tab.click("Delete")
      tab.click("Close")
      _ = model.sheets.remove(0)
      if model.open == 0 { model.turn_to(none) } else { model.open = model.open.map(at => at - 1) }
    }
    :reload => {
      tab.reload()
      model.turn_to(model.open)
    }
  }
}

test "no stroke goes from any sheet, unless it's undone or its sheet is deleted" {
  set_time_limit(120s)
  tab = open_blank_sheet()
  var dice = random.new(each(1, 2, 3)), model = Model {}
  for _ in 0..30 {
    perform(
      if dice.chance(0.3) { :draw } else { Act.all[dice.below(Act.all.size)] },
      tab,
      edit model,
    )
    wait(100ms)
    expect becomes_true(5s, () => tab.count(css(".paper .ghost-line")) == model.on_desk())
    expect tab.is_disabled("Undo") == (model.past == 0)
  }

  tab.reload()
  tab.click("Sketchbook")
  sizes = model.sheets.reversed().map(size => size.with_noun("stroke", "strokes"))
  expect becomes_true(5s, () => tab.texts(css(".gallery .size")) == sizes)
}
