// The drawings that several files of tests use.
import ../geometry { Point, point, snapped }
import ../neaten { neaten }
import ../sketch { Sketch }
import ./inks { ink_of, lowest }
import ./shapes { arc, fingertip, line, path }
import ./sketches { sketch_of, trim_across }

pub fn sun_and_horizon() -> List<List<Point>> {
  [arc(100.0, 0.0, 360.0).map(snapped), line(200.0, 360.0, 600.0, 360.0)]
}

pub fn posts() -> List<List<Point>> {
  ends = [(300.0, 390.0), (400.0, 415.0), (500.0, 370.0), (600.0, 430.0)]
  [line(200.0, 400.0, 700.0, 400.0)] + ends.map(((x, y)) => line(x, 250.0, x, y))
}

// Two corners are overshot by one side, one by both, and one by neither.
pub fn rough_box() -> List<List<Point>> {
  [
    line(288.0, 200.0, 512.0, 200.0), line(500.0, 188.0, 500.0, 390.0),
    line(490.0, 400.0, 288.0, 400.0), line(300.0, 390.0, 300.0, 212.0),
  ]
}

pub fn clean_box() -> List<Point> {
  path([(300.0, 200.0), (500.0, 200.0), (500.0, 400.0), (300.0, 400.0), (300.0, 200.0)])
}

// A circle that's drawn from its lowest point, between two walls that just miss it.
pub fn dome() -> List<List<Point>> {
  circle = arc(60.0, 90.0, 450.0).map(at => snapped(at - point(0.0, 50.0)))
  [circle, line(335.0, 250.0, 335.0, 450.0), line(465.0, 250.0, 465.0, 450.0)]
}

// Two halves, with an opening at the top and a narrower one at the bottom.
pub fn room() -> List<List<Point>> {
  [
    path([(460.0, 200.0), (300.0, 200.0), (300.0, 450.0), (480.0, 450.0)]),
    path([(520.0, 200.0), (700.0, 200.0), (700.0, 450.0), (520.0, 450.0)]),
  ]
}

// The horizon passes behind the sun.
pub fn sunset() -> Sketch {
  var sketch = sketch_of(sun_and_horizon())
  _ = trim_across(edit sketch, 400.0, 340.0, 400.0, 380.0)
  sketch
}

pub fn neat_posts() -> Sketch {
  var sketch = sketch_of(posts())
  _ = neaten(edit sketch)
  sketch
}

// How far down each of the posts goes.
pub fn feet(sketch: Sketch) -> List<Int> { [1, 2, 3, 4].map(id => lowest(ink_of(sketch, id))) }

pub fn roof() -> List<Point> { path([(250.0, 400.0), (400.0, 320.0), (550.0, 400.0)]) }

pub fn finger() -> List<List<Point>> {
  [line(300.0, 400.0, 300.0, 220.0), line(330.0, 400.0, 330.0, 220.0), fingertip(30.0, 300.0)]
}
