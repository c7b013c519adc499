// The sheets that this browser keeps. Every change on the desk is written to the open one.
import page
import storage
import widgets/toasts
import ./camera
import ./desk
import ./example
import ./replay
import ./sheet { Sheet }
import ./shelf
import ./sketch { Sketch }

// The key of the sheet to open at the next visit. It's empty until the first change.
live bookmark = storage.slot("bookmark", "")

// It changes with every save. A sheet has no record until something has been drawn on it.
pub var open_key = page.uuid()

// The record of what's on the desk, if there is one.
var kept: Sheet? = none

// The example is the only drawing that's ever on the desk without a record.
pub live is_example = @kept is none and not desk.sketch.strokes.is_empty()
pub live is_loading = shelf.is_loading

pub live newest_first =
  shelf.sheets.map((key, sheet) => (key, sheet.changed)).sorted_by(each => each.1).reversed()

pub fn sheet_at(key: Str) -> Sheet? { shelf.sheets.get(key) }

// After every event, what's on the desk has been written down, so it's safe to lay out another.
tested claim if @kept is some(sheet) {
  sheet.strokes == Sheet.of(desk.sketch, sheet.changed).strokes
    and (shelf.sheets.get(@open_key) is none or shelf.sheets.get(@open_key) == sheet)
}

task resume {
  await until not shelf.is_loading

  // Someone who's quick may have begun already.
  if @kept is not none { return }
  marked = @bookmark.value
  if marked.is_empty() { return open_example() }

  // The version that was marked may have been replaced, or never have reached the disk.
  open(if shelf.has(marked) { marked } else { shelf.versions_of(marked).last() else marked })
}

pub fn keep(sketch: Sketch) {
  (key, sheet) = shelf.write(sketch, @open_key, @kept)
  @open_key = key
  @kept = sheet
  @bookmark.set(key)
}

// A sheet that can't be read gives way to a new one, so that it's never saved over.
pub fn open(key: Str) {
  sheet = shelf.sheets.get(key) else return open_new()
  lay_out(key, sheet.sketch())
  @bookmark.set(key)
}

pub fn open_new() {
  lay_out(page.uuid(), Sketch())
  @bookmark.set(@open_key)
}

pub fn open_example() {
  lay_out(page.uuid(), example.sketch())
  if not camera.prefers_stillness() { replay.play() }
}

fn lay_out(key: Str, take sketch: Sketch) {
  @open_key = key
  @kept = shelf.sheets.get(key)
  camera.show(sketch.bounds())
  desk.lay_out(sketch)
}

pub fn tear_out(key: Str) {
  shelf.erase(key)
  if key == @open_key { open_new() }
}

// Follows another tab that has gone on from the version that's on the desk.
pub fn catch_up() {
  own = @kept else return
  if not shelf.has(@open_key) {
    if shelf.versions_of(@open_key).last() is some(newest) { take_in(newest) }
    return
  }

  // A tab that's still running an older build of the page saves over its record.
  is_saved_over = shelf.sheets.get(@open_key) != own
  if is_saved_over { keep(desk.sketch) }
  if is_saved_over or shelf.versions_of(@open_key).size > 1 {
    toasts.show(
      "Another tab changed this sheet too, so the sketchbook now has both versions.",
      duration: 8s,
    )
  }
}

// Only a tab that has read a version can remove it, so no stroke on the desk goes unseen.
fn take_in(key: Str) {
  proved require not shelf.has(@open_key)

  newest = shelf.sheets[key]
  @open_key = key
  @kept = newest
  desk.lay_out(newest.sketch())
}
