// Draws a sketch: its ghosts, and its ink over them. The colors are in style.css.
import ./bezier { polyline }
import ./bundle { Bundle }
import ./curve { Curve }
import ./pen { Pen }
import ./stroke { Stroke }

pub view Drawing(bundles: [Bundle], pen: Pen) {
  // A steady order keeps a line's element in place while the others come and go.
  live in_order = bundles.sorted_by(bundle => bundle.id())

  <g class="ghosts">
    for bundle in @in_order key bundle.id() {
      <g class="bundle">
        for stroke in bundle.strokes key stroke.id { <Ghost stroke={stroke}/> }
      </g>
    }
  </g>
  <g class="inks {pen.nib.name}" stroke-width={pen.width()}>
    for bundle in @in_order key bundle.id() { <Ink line={bundle.line} pen={pen}/> }
  </g>
}

view Ghost(stroke: Frozen<Stroke>) {
  <path class="ghost-line" d={polyline(stroke.trace)}/>
}

view Ink(line: Frozen<Curve>, pen: Pen) {
  <path class="ink" d={pen.path(line)}/>
}
