// Shows a new stroke being drawn into its line, which is the moment that the page is about.
import ./bezier { polyline }
import ./curve { Curve }
import ./geometry { Point, ease }

const milliseconds = 260.0

var points: List<Point> = []

pub action show(stroke: Curve, line: Curve) {
  restart if running

  feet = line.feet_of(stroke)
  @points = stroke.points
  start = await Window.next_frame()
  loop {
    share = (await Window.next_frame() - start) / milliseconds
    if share >= 1.0 { break }
    @points = List.filled_by(feet.size, i => stroke.points[i].mix(feet[i].point, ease(share)))
  }

  @points = []
}

pub view Pull() {
  if not @points.is_empty() { <path class="pull" d={polyline(@points)}/> }
}
