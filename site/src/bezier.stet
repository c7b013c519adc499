// Turns points into SVG path data, with few enough nodes to be edited in another program.
import ./geometry { Point, direction, distance, path_length }

pub data Bezier { from: Point, out: Point, into: Point, to: Point }

pub fn Bezier.at(self, t: F64) -> Point {
  rest = 1.0 - t
  @from * (rest * rest * rest)
    + @out * (3.0 * rest * rest * t)
    + @into * (3.0 * rest * t * t)
    + @to * (t * t * t)
}

// Curves that pass within `leeway` of some evenly spaced points, and join without kinks.
pub fn fit(points: [Point], leeway: F64) -> List<Bezier> {
  require points.size >= 2

  fit_between(points, 0, points.size - 1, leeway)
}

fn fit_between(points: [Point], first: Int, last: Int, leeway: F64) -> List<Bezier> {
  handle = path_length(points[first..=last]) / 3.0
  bezier = Bezier {
    from: points[first],
    out: points[first] + tangent(points, first) * handle,
    into: points[last] - tangent(points, last) * handle,
    to: points[last],
  }

  for i in first + 1..last {
    if distance(bezier.at(F64(i - first) / F64(last - first)), points[i]) > leeway {
      middle = (first + last) / 2
      return fit_between(points, first, middle, leeway) + fit_between(points, middle, last, leeway)
    }
  }

  [bezier]
}

pub fn tangent(points: [Point], i: Int) -> Point {
  direction(points[max(i - 1, 0)], points[min(i + 1, points.size - 1)])
}

pub fn coordinates(point: Point) -> Text { "{point.x.round_to(2)} {point.y.round_to(2)}" }

// Path data that goes on through these points, from the first, where the pen has to be already.
pub fn curves_through(points: [Point], leeway: F64) -> Text {
  fit(points, leeway)
    .map(each => "C{coordinates(each.out)} {coordinates(each.into)} {coordinates(each.to)}")
    .join("")
}

// Path data for straight steps. A single point gets a step of no length, which a round cap shows.
pub fn polyline(points: [Point]) -> Text {
  "M" + points.map(coordinates).join("L") + (if points.size == 1 { "h0" } else { "" })
}
