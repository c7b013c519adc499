// The sheets that this browser keeps. Every change on the desk is written to the open one.
import page
import storage
import widgets/toasts
import ./camera
import ./desk
import ./example
import ./replay
import ./sheet { Sheet }
import ./sketch { Sketch }

live sheets = storage.records<Sheet>("sheets", on.outside_change: catch_up())

// The key of the sheet to open at the next visit. It's empty until the first change.
live bookmark = storage.slot("bookmark", "")

// A sheet has no record until something has been drawn on it.
pub var open_key = page.uuid()

// The record of what's on the desk, if there is one.
var kept: Sheet? = none

// When the version was changed that this tab last read. Anything since then was done here.
var last_read: Moment? = none

// The example is the only drawing that's ever on the desk without a record.
pub live is_example = @kept is none and not desk.sketch.strokes.is_empty()
pub live is_loading = @sheets.is_loading

pub live newest_first =
  @sheets.all.map((key, sheet) => (key, sheet.changed)).sorted_by(each => each.1).reversed()

pub fn sheet_at(key: Str) -> Sheet? { @sheets.all.get(key) }

task resume {
  await until not @sheets.is_loading

  // Someone who's quick may have begun already.
  if @kept is not none { return }
  if @bookmark.value.is_empty() { open_example() } else { open(@bookmark.value) }
}

pub fn keep(sketch: Sketch) {
  sheet = Sheet { ..Sheet.of(sketch, Clock.now()), based_on: @last_read }
  if sketch.strokes.is_empty() { @sheets.remove(@open_key) } else { @sheets.set(@open_key, sheet) }

  @kept = sheet
  @bookmark.set(@open_key)
}

// A sheet that can't be read gives way to a new one, so that it's never saved over.
pub fn open(key: Str) {
  sheet = @sheets.all.get(key) else return open_new()
  lay_out(key, sheet.sketch())
  @bookmark.set(key)
}

pub fn open_new() {
  lay_out(page.uuid(), Sketch())
  @bookmark.set(@open_key)
}

pub fn open_example() {
  lay_out(page.uuid(), example.sketch())
  if not camera.prefers_stillness() { replay.play() }
}

fn lay_out(key: Str, take sketch: Sketch) {
  @open_key = key
  @kept = @sheets.all.get(key)
  @last_read = @kept?.changed
  camera.show(sketch.bounds())
  desk.lay_out(sketch)
}

pub fn tear_out(key: Str) {
  @sheets.remove(key)
  if key == @open_key { open_new() }
}

// If another tab has drawn on this sheet, the next stroke here mustn't save over what it drew.
fn catch_up() {
  newest = @sheets.all.get(@open_key) else return
  if newest == @kept { return }
  if @kept is some(own) and own.changed != @last_read and not own.gives_way_to(newest) {
    return branch_off()
  }

  @kept = newest
  @last_read = newest.changed
  desk.lay_out(newest.sketch())
}

// When two tabs save at once, the later one wins. What the other had drawn needs a new home.
fn branch_off() {
  @open_key = page.uuid()
  @last_read = none
  keep(desk.sketch)
  toasts.show(
    "Another tab changed this sheet too, so the sketchbook now has both versions.",
    duration: 8s,
  )
}
