// Shapes, strokes and flicks that several files of tests generate.
import random
import ../curve { Curve }
import ../flick { lift_along, merge_along, split_along }
import ../geometry { Point, point, snapped }
import ../sketch { Sketch }
import ./shapes { level, path, toward }
import ./sketches { sketch_of }

pub type Heading = Int where 0 <= it < 360
pub type Turn = Int where 40 <= it <= 120
pub type Length = Int where 40 <= it <= 200

// README.md gives these as the least turn and the shortest side that always stay sharp.
pub data Elbow { heading: Heading, turn: Turn, is_left: Bool, first: Length, second: Length }

pub fn Elbow.outline(self) -> List<Point> {
  (tip, turn) = (point(400.0, 300.0), if @is_left { -@turn } else { @turn })
  [
    tip - toward(F64(@heading)) * F64(@first),
    tip,
    tip + toward(F64(@heading + turn)) * F64(@second),
  ].map(snapped)
}

pub type Zoom = Int where 1 <= it <= 4

// A point about every 5 pixels, each moved at random by up to 1 across and 1 down.
pub fn shaky(shape: [Point], seed: u16) -> List<Point> {
  var dice = random.new(seed), trace = List<Point>()
  for at in Curve.through(shape, 1.25).points {
    trace.push(at + point(dice.float() - 0.5, dice.float() - 0.5) * 2.0)
  }

  trace
}

pub type Sway = Int where 0 <= it <= 6

// Goes once or twice along a shape, in overlapping strokes of 48 to 120 pixels. Each weaves from
// side to side by up to `sway` pixels.
pub fn feathered(shape: [Point], sway: Sway, seed: u16) -> List<List<Point>> {
  aim = Curve.through(shape, 1.0)
  var dice = random.new(seed), strokes = List<List<Point>>()
  for _ in 0..=dice.below(2) {
    var end = 0
    while end < aim.steps() {
      start = (end - 5 - dice.below(6)).clamp(0, aim.steps() - 12)
      end = min(start + 12 + dice.below(19), aim.steps())
      (size, phase, pace) = (F64(sway) * dice.float(), 6.3 * dice.float(), 0.2 * dice.float())
      stroke = List.filled_by(end - start + 1, i => {
        sideways = aim.headings[start + i].perpendicular()
        snapped(aim.points[start + i] + sideways * (size * (phase + pace * F64(i)).sin()))
      })

      strokes.push(if dice.chance(0.5) { stroke } else { stroke.reversed() })
    }
  }

  strokes
}

type Spot { x: u8, y: u8 }
pub type Move = draw | merge | split | lift
pub data Deed { move: Move, start: Spot, rest: Spots, zoom: Zoom }
type Spots = List<Spot> where it.size <= 3
pub type Deeds = List<Deed> where it.size <= 14

pub fn sketch_after(deeds: Deeds) -> Sketch {
  var sketch = sketch_of([level(0.0), level(6.0), level(30.0)])
  for deed in deeds {
    trace = path(([deed.start] + deed.rest).map(spot => (F64(spot.x), F64(spot.y))))
    flick = Curve.through(trace, 1.0 / F64(deed.zoom))
    match deed.move {
      :draw => sketch.draw(trace, flick.grain)
      :merge => _ = merge_along(edit sketch, flick)
      :split => _ = split_along(edit sketch, flick)
      :lift => _ = lift_along(edit sketch, flick)
    }
  }

  sketch
}
