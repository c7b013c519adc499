// The clean line art that's saved: the ink alone, cropped to fit, on no background.
import ./geometry { Bounds }
import ./pen { Pen }
import ./sketch { Sketch }

pub const ink_color = "#1c1a22"

const margin = 32.0

pub data Artwork { frame: Bounds, pen: Pen, paths: List<Text> }

// It's none if there's no ink.
pub fn Artwork.of(sketch: Sketch, pen: Pen) -> Artwork? {
  bundles = sketch.inked().sorted_by(bundle => bundle.id())
  if bundles.is_empty() { return none }
  corners = bundles.flat_map(bundle => [bundle.line.bounds.low, bundle.line.bounds.high].list())
  padded = Bounds.around(corners).padded(margin)
  Artwork {
    frame: Bounds {
      low: padded.low.map(each => each.round()),
      high: padded.high.map(each => each.round()),
    },
    pen,
    paths: bundles.map(bundle => pen.path(bundle.line)),
  }
}

pub fn Artwork.view_box(self) -> Text {
  "{@frame.low.x} {@frame.low.y} {@frame.extent().x} {@frame.extent().y}"
}

// Only numbers and path data go into this, so there's nothing to escape.
pub fn Artwork.svg(self) -> Text {
  size = @frame.extent()
  paint = match @pen.nib {
    :brush => "fill=\"{ink_color}\""
    :liner => "fill=\"none\" stroke=\"{ink_color}\" stroke-width=\"{@pen.width()}\" stroke-linecap=\"round\" stroke-linejoin=\"round\""
  }

  """
    <svg xmlns="http://www.w3.org/2000/svg" viewBox="{@view_box()}" width="{size.x}" height="{size.y}">
    <g {paint}>
    {@paths.map(path => "<path d=\"{path}\"/>").join("\n")}
    </g>
    </svg>

    """
}
