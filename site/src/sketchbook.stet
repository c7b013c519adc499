// The sheets that this browser keeps. Every change on the desk is written to the open one.
import page
import storage
import widgets/toasts
import ./camera
import ./desk
import ./example
import ./replay
import ./sheet { Sheet }
import ./shelf
import ./sketch { Sketch }

// The key of the sheet to open at the next visit. It's empty until the first change.
live bookmark = storage.slot("bookmark", "")

// A sheet has no record until something has been drawn on it.
pub var open_key = page.uuid()

// The record of what's on the desk, if there is one.
var kept: Sheet? = none

// When the version was changed that this tab last read. Anything since then was done here.
var last_read: Moment? = none

// The example is the only drawing that's ever on the desk without a record.
pub live is_example = @kept is none and not desk.sketch.strokes.is_empty()
pub live is_loading = shelf.is_loading

pub live newest_first =
  shelf.sheets.map((key, sheet) => (key, sheet.changed)).sorted_by(each => each.1).reversed()

pub fn sheet_at(key: Str) -> Sheet? { shelf.sheets.get(key) }

// After every event, what's on the desk has been written down, so it's safe to lay out another.
tested claim if @kept is some(sheet) {
  sheet.strokes == Sheet.of(desk.sketch, sheet.changed).strokes
    and (shelf.sheets.get(@open_key) is none or shelf.sheets.get(@open_key) == sheet)
}

task resume {
  await until not shelf.is_loading

  // Someone who's quick may have begun already.
  if @kept is not none { return }
  if @bookmark.value.is_empty() { open_example() } else { open(@bookmark.value) }
}

pub fn keep(sketch: Sketch) {
  @kept = shelf.write(@open_key, sketch, @last_read)
  @bookmark.set(@open_key)
}

// A sheet that can't be read gives way to a new one, so that it's never saved over.
pub fn open(key: Str) {
  sheet = shelf.sheets.get(key) else return open_new()
  lay_out(key, sheet.sketch())
  @bookmark.set(key)
}

pub fn open_new() {
  lay_out(page.uuid(), Sketch())
  @bookmark.set(@open_key)
}

pub fn open_example() {
  lay_out(page.uuid(), example.sketch())
  if not camera.prefers_stillness() { replay.play() }
}

fn lay_out(key: Str, take sketch: Sketch) {
  @open_key = key
  @kept = shelf.sheets.get(key)
  @last_read = @kept?.changed
  camera.show(sketch.bounds())
  desk.lay_out(sketch)
}

pub fn tear_out(key: Str) {
  shelf.erase(key)
  if key == @open_key { open_new() }
}

// If another tab has drawn on this sheet, the next stroke here mustn't save over what it drew.
pub fn catch_up() {
  newest = shelf.sheets.get(@open_key) else return
  own = @kept else return
  if newest == own { return }
  if own.gives_way_to(newest, @last_read) { take_in(newest) } else { branch_off() }
}

fn take_in(newest: Sheet) {
  @kept = newest
  @last_read = newest.changed
  desk.lay_out(newest.sketch())
}

// When two tabs save at once, the later one wins. What the other had drawn needs a new home.
fn branch_off() {
  @open_key = page.uuid()
  @last_read = none
  keep(desk.sketch)
  toasts.show(
    "Another tab changed this sheet too, so the sketchbook now has both versions.",
    duration: 8s,
  )
}
