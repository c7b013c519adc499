// The clean line art that's saved: the ink alone, cropped to fit, on no background.
import ./bundle { Bundle }
import ./geometry { Bounds, Point }
import ./inking { Inking }
import ./pen { Pen }
import ./sketch { Sketch }

pub const ink_color = "#1c1a22"

const margin = 32.0

pub data Artwork { frame: Bounds, pen: Pen, paths: List<Text> }

// It's none if there's no ink.
pub fn Artwork.of(sketch: Sketch, pen: Pen) -> Artwork? {
  bundles = sketch.inked().filter(bundle => bundle.has_ink()).sorted_by(bundle => bundle.id())
  if bundles.is_empty() { return none }
  padded = Bounds.around(bundles.flat_map(inked_points)).padded(margin)
  Artwork {
    frame: Bounds {
      low: padded.low.map(each => each.round()),
      high: padded.high.map(each => each.round()),
    },
    pen,
    paths: bundles.map(bundle => pen.finished_path(bundle.line, bundle.finish)),
  }
}

fn inked_points(bundle: Bundle) -> List<Point> {
  if bundle.finish.is_whole() { return bundle.line.points }
  Inking(bundle.line, bundle.finish).pieces.flat_map(piece => piece.points)
}

pub fn Artwork.view_box(self) -> Text {
  "{@frame.low.x} {@frame.low.y} {@frame.extent().x} {@frame.extent().y}"
}

// Only numbers and path data go into this, so there's nothing to escape.
pub fn Artwork.svg(self) -> Text {
  size = @frame.extent()
  paint = match @pen.nib {
    :brush => "fill=\"{ink_color}\""
    :liner => "fill=\"none\" stroke=\"{ink_color}\" stroke-width=\"{@pen.width()}\" stroke-linecap=\"round\" stroke-linejoin=\"round\""
  }

  """
    <svg xmlns="http://www.w3.org/2000/svg" viewBox="{@view_box()}" width="{size.x}" height="{size.y}">
    <g {paint}>
    {@paths.map(path => "<path d=\"{path}\"/>").join("\n")}
    </g>
    </svg>

    """
}
