// The browser's records of the sheets. They can only be changed here, so the claims in app.stet
// can't be got round.
import storage
import ./sheet { Sheet }
import ./sketch { Sketch }
import ./sketchbook

live records = storage.records<Sheet>("sheets", on.outside_change: sketchbook.catch_up())

pub live sheets = @records.all
pub live is_loading = @records.is_loading

// Only the whole of a sketch can be written. One whose strokes have all been undone has no record.
pub fn write(key: Str, sketch: Sketch, based_on: Moment?) -> Sheet {
  sheet = Sheet { ..Sheet.of(sketch, Clock.now()), based_on }
  if sketch.strokes.is_empty() { @records.remove(key) } else { @records.set(key, sheet) }
  sheet
}

pub fn erase(key: Str) { @records.remove(key) }
