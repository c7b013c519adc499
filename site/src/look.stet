// How the artist likes the drawing to look, which is kept from one visit to the next.
import json { Json }
import storage
import ./pen { Nib, Pen, Weight }

data Preferences { pen: Pen = Pen {}, neatens_strokes: Bool = false }
Preferences is Json

live preferences = storage.slot("preferences", Preferences {})

pub live pen = @preferences.value.pen
pub live neatens_strokes = @preferences.value.neatens_strokes

pub fn set_nib(nib: Nib) { @preferences.change(it => it.pen.nib = nib) }

pub fn set_weight(weight: Weight) { @preferences.change(it => it.pen.weight = weight) }

pub fn set_neatening(is_on: Bool) { @preferences.change(it => it.neatens_strokes = is_on) }

// Every visit starts with both, so that nobody comes back to find their ghosts or their ink gone.
pub table Layers | label: Str {
  rough          | "Rough"
  both           | "Both"
  clean          | "Clean"
}

pub var layers = Layers.both

pub fn show(layers: Layers) { @layers = layers }
