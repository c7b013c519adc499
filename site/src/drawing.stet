// Draws a sketch: its ghosts, and its ink over them. The colors are in style.css.
import ./bezier { polyline }
import ./bundle { Bundle }
import ./curve { Curve }
import ./finish { Finish }
import ./pen { Pen }
import ./stroke { Stroke }

pub view Drawing(bundles: [Bundle], pen: Pen) {
  // A steady order keeps a line's element in place while the others come and go.
  live in_order = bundles.sorted_by(bundle => bundle.id())

  <g class="ghosts">
    for i, bundle in @in_order key bundle.id() {
      // Turning by the golden angle gives each bundle a hue that's unlike those just before it.
      <g class="bundle" class.lifted={bundle.status == :lifted} style.--hue={i * 137 % 360}>
        for stroke in bundle.strokes key stroke.id { <Ghost stroke={stroke}/> }
      </g>
    }
  </g>
  <g class="inks {pen.nib.name}" stroke-width={pen.width()}>
    // A line that gains or loses strokes is a new element, so its ink starts out wet.
    for bundle in @in_order key "{bundle.id()}+{bundle.strokes.size}" {
      if bundle.status != :lifted {
        <Ink line={bundle.line} finish={bundle.finish} pen={pen}/>
      }
    }
  </g>
}

view Ghost(stroke: Frozen<Stroke>) {
  <path class="ghost-line" d={polyline(stroke.trace)}/>
}

view Ink(line: Frozen<Curve>, finish: Frozen<Finish>, pen: Pen) {
  <path class="ink" d={pen.finished_path(line, finish)}/>
}
