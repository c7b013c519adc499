// Which part of the paper is in the window.
import extra/gestures { Motion, Placement }
import ./geometry { Bounds }

// Only showing the whole of a drawing goes further out than this.
pub const min_scale = 0.2
pub const max_scale = 4.0

// In pixels, how much of the window the bars cover.
const top_bar = 64.0
const bottom_bar = 140.0

pub var placement = Placement {}

pub fn follow(motion: Motion) {
  @placement.follow(motion, min_scale: min(min_scale, @placement.scale), max_scale: max_scale)
}

pub fn zoom(factor: F64) {
  (width, height) = Window.size()
  follow(Motion { x: F64(width) / 2.0, y: F64(height) / 2.0, scale: factor })
}

// Moves the window over the paper, by steps of 100 pixels.
pub fn pan(right: F64, down: F64) {
  follow(Motion { x: 0.0, y: 0.0, dx: -100.0 * right, dy: -100.0 * down })
}

// Brings a drawing into the window. If there's none, the paper goes back to its natural size.
pub fn show(drawing: Bounds?) {
  (width, height) = Window.size()
  @placement = if drawing is some(bounds) { framing(bounds, width, height) } else { Placement {} }
}

fn framing(bounds: Bounds, width: Int, height: Int) -> Placement {
  free_height = max(F64(height) - top_bar - bottom_bar, F64(height) / 4.0)
  extent = bounds.padded(20.0).extent()
  scale = min(min(F64(width) / extent.x, free_height / extent.y), 1.25)
  Placement {
    x: F64(width) / 2.0 - bounds.middle().x * scale,
    y: top_bar + free_height / 2.0 - bounds.middle().y * scale,
    scale,
  }
}

pub fn prefers_stillness() -> Bool { Window.matches_media("(prefers-reduced-motion: reduce)") }
