// The browser's records of the sheets. They can only be changed here, so the claims in app.stet
// can't be got round.
//
// A record is never written twice. Each save adds a version under a key of its own, and removes the
// one that it was made from. So however late it lands, it can't touch what its tab hasn't seen.
import page
import storage
import ./sheet { Sheet }
import ./sketch { Sketch }
import ./sketchbook

live records = storage.records<Sheet>("sheets", on.outside_change: sketchbook.catch_up())

pub live sheets = @records.all
pub live is_loading = @records.is_loading

// Saves a sketch in place of the version that it was made from, and returns its key. Only the whole
// of a sketch can be written, and one whose strokes have all been undone has no record.
pub fn write(sketch: Sketch, earlier_key: Str, earlier: Sheet?) -> (Text, Sheet) {
  if @records.all.get(earlier_key) == earlier { @records.remove(earlier_key) }

  // If another tab's version is still there, the two go on as separate sheets.
  name = if versions_of(earlier_key).is_empty() { name_in(earlier_key) } else { page.uuid() }
  (key, sheet) = ("{name}.{page.uuid()}", Sheet.of(sketch, Clock.now()))
  if not sketch.strokes.is_empty() { @records.set(key, sheet) }
  (key, sheet)
}

pub fn erase(key: Str) { @records.remove(key) }

pub fn has(key: Str) -> Bool { @records.all.has(key) }

// The keys of all that's kept of the same sheet as `key`, with the newest last.
pub fn versions_of(key: Str) -> List<Text> {
  @records.all.keys()
    .filter(other => name_in(other) == name_in(key))
    .sorted_by(other => @records.all[other].changed)
}

// A key is the name of a sheet, and then perhaps a dot and the name of a version.
fn name_in(key: Str) -> Text { key.cut('.').0 }
