// The Save menu, which downloads the line art.
import browser
import icons { Icon }
import widgets/menus
import ./artwork { Artwork, ink_color }
import ./desk
import ./look

const file_stem = "the-line-you-meant"

// A picture has up to this many pixels for each unit of paper, and this many on its longer side.
const sharpest = 3.0
const most_pixels = 4000.0

pub view SaveMenu() {
  <menus.Menu class="primary" disabled={not desk.sketch.bundles.any(bundle => bundle.has_ink())}>
    view label() {
      <Icon name={icons.download}/><span class="word">"Save"</span>
    }
    <menus.MenuItem on.click={save_svg()}>"Line art as SVG"</menus.MenuItem>
    <menus.MenuItem on.click={save_png()}>"Picture as PNG"</menus.MenuItem>
  </menus.Menu>
}

pub fn save_svg() {
  artwork = Artwork.of(desk.sketch, look.pen) else return
  Files.download(File([artwork.svg()], "{file_stem}.svg", type: "image/svg+xml"))
}

action save_png() {
  queue if running

  artwork = Artwork.of(desk.sketch, look.pen) else return
  picture = await painted(artwork).convert_to_blob(type: "image/png")
  Files.download(File([picture], "{file_stem}.png", type: "image/png"))
}

// The picture is on white, since black ink on nothing can't be seen in a dark viewer.
fn painted(artwork: Artwork) -> OffscreenCanvas {
  size = artwork.frame.extent()
  scale = min(sharpest, most_pixels / max(size.x, size.y))
  canvas = OffscreenCanvas((size.x * scale).ceil(), (size.y * scale).ceil())
  context = canvas.get_context("2d") else panic("A new canvas has a 2D context.")
  context.fill_style = "white"
  context.fill_rect(0, 0, canvas.width, canvas.height)
  context.scale(scale, scale)
  context.translate(-artwork.frame.low.x, -artwork.frame.low.y)
  context.fill_style = ink_color
  context.stroke_style = ink_color
  context.line_width = artwork.pen.width()
  context.line_cap = :round
  context.line_join = :round
  for path in artwork.paths {
    match artwork.pen.nib {
      :brush => context.fill(Path2D(path))
      :liner => context.stroke(Path2D(path))
    }
  }

  canvas
}
