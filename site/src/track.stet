// A track is the path that a pen follows. Unlike a curve, it has its corners put back, and can be
// cut anywhere.
import ./corner { corners, sharpened }
import ./curve { Curve }
import ./geometry { Point, direction, distance }

// A place is a distance along a line from its start, and a span lies between two of them. A count
// of steps along it is a position, as in curve.stet.
pub data Span { from: F64, to: F64 }

pub fn Span.length(self) -> F64 { @to - @from }

pub fn Span.within(self, other: Span) -> Span {
  Span { from: max(@from, other.from), to: min(@to, other.to) }
}

// The same stretch of a line, which starts in the first lap if that's a loop.
pub fn Span.on(self, line: Curve) -> Span {
  if not line.is_closed { return self }
  laps = (@from / line.length()).floor() * line.length()
  Span { from: @from - laps, to: @to - laps }
}

// Evenly spaced places from one end to the other, about a step apart.
pub fn Span.places(self, step: F64) -> List<F64> {
  steps = max((@length() / step).round().to_int_clamped(), 1)
  List.filled_by(steps + 1, i => @from + @length() * F64(i) / F64(steps))
}

// In units of paper. Places that are this close are the same one.
pub const hair = 0.001

// A part that's cut from a track keeps the places that it had there.
pub type Track {
  pub readonly points: List<Point>,
  pub readonly places: List<F64>,
  pub readonly corners: List<F64>,
  // How far it is to each point. Going out to a corner's tip is a little further than its place
  // says.
  pub readonly walked: List<F64>,
}

fn Track.new(take points: List<Point>, take places: List<F64>, take corners: List<F64>) -> Track {
  var walked: List<F64> = [0.0]
  for i in 1..points.size {
    walked.push(walked[i - 1] + distance(points[i - 1], points[i]))
  }

  Track { points, places, corners, walked }
}

// A loop is followed twice round, so that any stretch of it can be cut out in one piece.
pub fn Track.of(line: Curve) -> Track {
  found = corners(line)
  var points = sharpened(line, found), turns = found.map(corner => corner.at)
  if line.is_closed {
    points = points + points[1..]
    turns = turns + turns.map(at => at + line.steps())
  }

  places = List.filled_by(points.size, i => F64(i) * line.step)
  Track(points, places, turns.map(at => F64(at) * line.step))
}

// A track with no corners, whose places are counted on from `start`.
pub fn Track.through(points: [Point], start: F64 = 0.0) -> Track {
  require points.size >= 2

  track = Track(points, [], [])
  Track { ..track, places: track.walked.map(length => start + length) }
}

pub fn Track.steps(self) -> Int { @points.size - 1 }

pub fn Track.span(self) -> Span { Span { from: @places[0], to: @places[@steps()] } }

// Counting past an end stops there.
pub fn Track.point_at(self, place: F64) -> Point {
  next = @places.partition_point(each => each <= place)
  if next == 0 { return @points[0] }
  if next == @points.size { return @points[next - 1] }
  share = (place - @places[next - 1]) / (@places[next] - @places[next - 1])
  @points[next - 1].mix(@points[next], share)
}

// Which way it runs at a place, as seen from `blur` before and after it.
pub fn Track.heading_at(self, place: F64, blur: F64) -> Point {
  direction(@point_at(place - blur), @point_at(place + blur))
}

// The next track has to start at the point and the place where this one stops.
pub fn Track.followed_by(self, next: Track) -> Track {
  Track(@points + next.points[1..], @places + next.places[1..], @corners + next.corners)
}

pub fn Track.part(self, span: Span) -> Track {
  first = @places.partition_point(each => each <= span.from + hair)
  last = max(@places.partition_point(each => each < span.to - hair), first)
  Track(
    [@point_at(span.from)] + @points[first..last] + [@point_at(span.to)],
    [span.from] + @places[first..last] + [span.to],
    @corners.filter(place => span.from + hair < place < span.to - hair),
  )
}
