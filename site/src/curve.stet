// A curve is a path with evenly spaced points. Strokes and ink lines are both compared as curves.
import ./geometry { Bounds, Point, direction, distance, path_length, share_along }

// A closed curve ends with its first point again.
pub type Curve {
  pub readonly points: List<Point>,
  pub readonly headings: List<Point>,
  pub readonly step: F64,
  // How much paper one pixel of the screen covered when this was drawn. A hand is as unsteady at
  // one zoom as at another, so every tolerance is a multiple of this.
  pub readonly grain: F64,
  pub readonly is_closed: Bool,
  pub readonly bounds: Bounds,
}

// The spot on a curve that's nearest to some point.
pub data Foot {
  point: Point,
  heading: Point,
  distance: F64,
  // A position counts steps, so 2.5 is halfway from the curve's third point to its fourth.
  position: F64,
  // How much of the curve lies between here and its nearer end.
  room: F64,
}

const pixels_per_step = 4.0
const fewest_steps = 12
const most_steps = 4000

// In pixels.
pub const most_wobble = 28.0

pub fn Curve.through(path: [Point], grain: F64, is_closed: Bool = false) -> Curve {
  require not path.is_empty()

  var route: List<Point> = path
  if is_closed { route.push(path[0]) }
  length = path_length(route)
  steps = (length / (pixels_per_step * grain)).round().to_int_clamped(fewest_steps, most_steps)
  points = resample(route, steps)
  Curve {
    headings: List.filled_by(points.size, i => heading_at(points, i, is_closed)),
    bounds: Bounds.around(points),
    points,
    step: length / F64(steps),
    grain,
    is_closed,
  }
}

// Divides a path into `steps` equal lengths, and returns their ends.
fn resample(path: [Point], steps: Int) -> List<Point> {
  step = path_length(path) / F64(steps)
  var points: List<Point> = [path[0]], walked = 0.0
  for i in 1..path.size {
    span = distance(path[i - 1], path[i])
    while points.size < steps and F64(points.size) * step < walked + span {
      points.push(path[i - 1].mix(path[i], (F64(points.size) * step - walked) / span))
    }

    walked += span
  }

  while points.size <= steps { points.push(path[path.size - 1]) }
  points
}

fn heading_at(points: [Point], i: Int, is_closed: Bool) -> Point {
  last = points.size - 1
  if is_closed {
    return direction(points[(i - 2).floor_mod(last)], points[(i + 2) % last])
  }

  direction(points[max(i - 2, 0)], points[min(i + 2, last)])
}

pub fn Curve.steps(self) -> Int { @points.size - 1 }

// Counting past an end stops there, or goes round again if the curve is closed.
pub fn Curve.index_of(self, i: Int) -> Int {
  if @is_closed { i.floor_mod(@steps()) } else { i.clamp(0, @steps()) }
}

pub fn Curve.point_at(self, i: Int) -> Point { @points[@index_of(i)] }

pub fn Curve.reversed(self) -> Curve {
  Curve { ..self, points: @points.reversed(), headings: @headings.reversed().map(each => -each) }
}

pub fn Curve.length(self) -> F64 { @step * F64(@steps()) }

// A tap of the pencil is too short to have a direction.
pub fn Curve.is_dot(self) -> Bool { @length() < 3.0 * @grain }

// How far a hand usually misses by when it goes over this curve again. Long sweeps miss by more,
// up to a point.
pub fn Curve.wobble(self) -> F64 {
  @grain * min(2.0 + 0.9 * (@length() / @grain).sqrt(), most_wobble)
}

// Finds the nearest spot to `target`. Where the curve passes by twice, as a figure of eight does,
// a `heading` picks the part that runs the same way, or exactly the other way.
pub fn Curve.foot(self, target: Point, heading: Point? = none) -> Foot {
  @foot_beside(@nearest_index(target, heading), target)
}

// Finds the nearest spot to `target` in a short walk from an earlier foot, which is toward the
// start if its length is negative. It never steps back, and a part that runs against `heading` is
// its last choice.
pub fn Curve.next_foot(self, from: Foot, walk: F64, target: Point, heading: Point) -> Foot {
  start = from.position.round().to_int_clamped(0, @steps())
  way = if walk < 0.0 { -1 } else { 1 }
  ahead = if @is_closed { @steps() / 3 } else if walk < 0.0 { start } else { @steps() - start }
  steps = (walk.abs() / @step).to_int_clamped(0, ahead)
  penalty = @wobble()
  var best = start, least = F64.infinity(), walked = 0
  while walked <= steps {
    i = @index_of(start + way * walked)
    away = distance(@points[i], target)
    cost = away + penalty * (1.0 - heading.dot(@headings[i]))
    if cost < least {
      (best, least) = (i, cost)
    } else if away > least and heading.dot(@headings[best]) > 0.9 {
      // There's only a need to look further at a bend.
      break
    }

    walked += ((away - least) / @step).to_int_clamped(1, most_steps)
  }

  found = @foot_beside(best, target)
  if @steps_between(from.position, found.position) * walk >= 0.0 { return found }
  Foot { ..from, distance: distance(from.point, target) }
}

// How far on one position is from another, by the shorter way if the curve is closed.
pub fn Curve.steps_between(self, from: F64, to: F64) -> F64 {
  lap = F64(@steps())
  if @is_closed { to - from - lap * ((to - from) / lap).round() } else { to - from }
}

fn Curve.foot_beside(self, i: Int, target: Point) -> Foot {
  before = @foot_on_step(max(i - 1, 0), target)
  after = @foot_on_step(min(i, @steps() - 1), target)
  if before.distance < after.distance { before } else { after }
}

fn Curve.nearest_index(self, target: Point, heading: Point?) -> Int {
  // A rough look first gives the full search a good answer to beat.
  var best = 0, least = F64.infinity()
  for i in 0..@points.size by 16 {
    away = distance(@points[i], target)
    if away < least { (best, least) = (i, away) }
  }

  penalty = @wobble()
  least += penalty * @misalignment(best, heading)
  var i = 0
  while i < @points.size {
    away = distance(@points[i], target)
    if away < least {
      cost = away + penalty * @misalignment(i, heading)
      if cost < least { (best, least) = (i, cost) }
    }

    // Each point is at most one step nearer than the last, so those that can't win are skipped.
    i += if away > least + @step {
      ((away - least) / @step).to_int_clamped(1, most_steps)
    } else {
      1
    }
  }

  best
}

fn Curve.misalignment(self, i: Int, heading: Point?) -> F64 {
  1.0 - (heading else return 0.0).dot(@headings[i]).abs()
}

fn Curve.foot_on_step(self, i: Int, target: Point) -> Foot {
  share = share_along(@points[i], @points[i + 1], target)
  point = @points[i].mix(@points[i + 1], share)
  position = F64(i) + share
  Foot {
    point,
    heading: @headings[if share < 0.5 { i } else { i + 1 }],
    distance: distance(point, target),
    position,
    room: @room_at(position),
  }
}

pub fn Curve.room_at(self, position: F64) -> F64 {
  if @is_closed { @length() } else { min(position, F64(@steps()) - position) * @step }
}

// The foot on this curve of each of the other's points.
pub fn Curve.feet_of(self, other: Curve) -> List<Foot> {
  List.filled_by(other.points.size, i => @foot(other.points[i], heading: other.headings[i]))
}
