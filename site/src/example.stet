// The drawing that a first visit opens with: a wren on a forked branch, under a scribbled sun.
import ./bezier { Bezier }
import ./geometry { Point, point, snapped }
import ./hand { Hand }
import ./sketch { Sketch }

pub fn sketch() -> Sketch {
  var drawn = Sketch()
  for trace in traces() { drawn.draw(trace, 1.0) }
  drawn
}

// The rough strokes, in the order that they're drawn.
pub fn traces(seed: u64 = 7) -> List<List<Point>> {
  var hand = Hand(seed), drawn = List<List<Point>>()
  for shape in shapes() { drawn.append(hand.tries_at(shape)) }

  // The eye, its pupil, and the sun.
  drawn.push(rounds(point(600.0, 207.0), 7.0, 3))
  drawn.push([point(601.0, 206.0)])
  drawn.push(rounds(point(350.0, 135.0), 48.0, 4))
  drawn.map(trace => trace.map(snapped))
}

// The lines that the hand is aiming for.
pub fn shapes() -> List<List<Point>> {
  [
    // The back, the belly, the end of the tail, and the beak.
    spline("648,204 628,146 540,138 508,205 486,252 440,308 372,330 322,344 268,296 226,226"),
    spline("176,272 226,340 290,392 346,428 430,500 566,496 622,396 648,348 660,292 650,244"),
    spline("226,226 202,230 182,248 176,272"),
    spline("644,204 670,204 696,210 722,220"),
    spline("648,244 672,240 698,232 722,220"),
    // The wing, and the legs.
    spline("548,284 580,378 472,432 352,382"),
    spline("352,382 404,376 454,350 484,312"),
    spline("466,476 466,504 472,530 484,556"),
    spline("528,468 530,496 538,524 552,550"),
    // The branch, and the twig that forks from it.
    spline("110,612 300,560 520,554 680,544 770,538 850,556 922,590"),
    spline("636,553 724,541 782,486 812,398"),
    // Two leaves.
    spline("812,398 776,344 810,280 872,246"),
    spline("812,398 878,386 900,314 872,246"),
    spline("282,576 226,566 180,526 170,466"),
    spline("282,576 292,510 232,474 170,466"),
  ]
}

// The points along a path of Béziers, whose nodes and handles are in the same order as in SVG.
fn spline(path: Str) -> List<Point> {
  numbers = path.replace(",", " ").words().list().filter_map(word => word.to_float())
  nodes = List.filled_by(numbers.size / 2, i => point(numbers[2 * i], numbers[2 * i + 1]))
  var points = List<Point>()
  for i in 0..nodes.size - 1 by 3 {
    bezier = Bezier { from: nodes[i], out: nodes[i + 1], into: nodes[i + 2], to: nodes[i + 3] }
    for step in 0..=40 { points.push(bezier.at(F64(step) / 40.0)) }
  }

  points
}

// One stroke that goes round and round, never quite in the same place.
fn rounds(center: Point, radius: F64, laps: Int) -> List<Point> {
  List.filled_by(laps * 48, i => {
    angle = (F64(i) * 7.5).to_radians()
    center + point(angle.cos(), angle.sin()) * (radius * (1.0 + 0.11 * (0.72 * angle).sin()))
  })
}
