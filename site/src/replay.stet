// Plays a drawing again from its first stroke. It only changes what's shown, and never the sketch.
import ./desk
import ./sketch { Sketch }

// A replay takes this many milliseconds, unless that would be slower than this for each stroke.
const running_time = 5000.0
const slowest_stroke = 350.0

// What has been played so far, while there's a replay.
var played: Sketch? = none

pub live is_playing = @played is not none
pub live bundles = if @played is some(played) { played.bundles } else { desk.sketch.bundles }

pub action play() {
  restart if running

  strokes = desk.sketch.strokes
  pace = min(running_time / F64(max(strokes.size, 1)), slowest_stroke)
  var sketch = Sketch(eagerness: desk.sketch.eagerness)
  @played = sketch
  start = await Window.next_frame()
  while sketch.strokes.size < strokes.size {
    due = ((await Window.next_frame() - start) / pace).to_int_clamped(0, strokes.size)

    // A slow device falls behind, so that it can still answer the pointer.
    for stroke in strokes[min(sketch.strokes.size, due)..min(due, sketch.strokes.size + 8)] {
      sketch.draw(stroke.trace, stroke.gist.grain)
    }

    @played = sketch
  }

  @played = none
}

pub fn stop() {
  play.stop()
  @played = none
}
