// An unsure hand, which draws the example.
import random
import ./curve { Curve }
import ./geometry { Point }

// Each pass over a shape has its longest stroke, and how shaky it is.
const passes = [(220.0, 0.6), (130.0, 0.65), (170.0, 0.65), (300.0, 0.55), (480.0, 0.35)]

pub type Hand { dice: random.Rng }

pub fn Hand.new(seed: u64) -> Hand { Hand { dice: random.new(seed) } }

fn Hand.between(edit self, low: F64, high: F64) -> F64 { low + (high - low) * @dice.float() }

// Feels its way along a shape in short strokes, and then goes over it with more and more care.
pub fn Hand.tries_at(edit self, shape: [Point]) -> List<List<Point>> {
  require not shape.is_empty()

  aim = Curve.through(shape, 1.0)
  var traces = List<List<Point>>()
  for (longest, shakiness) in passes {
    pieces = (aim.length() / longest).ceil().to_int_clamped(1, 100)
    for piece in 0..pieces {
      from = (F64(piece) - @between(0.1, 0.3)) / F64(pieces)
      to = (F64(piece + 1) + @between(0.1, 0.3)) / F64(pieces)
      traces.push(@attempt(aim, max(from, @between(0.0, 0.02)), min(to, 1.0), shakiness))
    }
  }

  traces
}

// One try at part of a curve, which weaves from side to side by up to `shakiness` wobbles.
fn Hand.attempt(edit self, aim: Curve, from: F64, to: F64, shakiness: F64) -> List<Point> {
  first = (from * F64(aim.steps())).round().to_int_clamped(0, aim.steps())
  last = (to * F64(aim.steps())).round().to_int_clamped(first, aim.steps())
  sway = shakiness * Curve.through(aim.points[first..=last], 1.0).wobble()
  (offset, tilt) = (@between(-0.7, 0.7), @between(-0.8, 0.8))
  (phase, waves) = (@between(0.0, 6.3), @between(4.0, 9.0))
  List.filled_by(last - first + 1, i => {
    share = F64(i) / F64(max(last - first, 1))
    weave = offset + tilt * (2.0 * share - 1.0) + 0.4 * (phase + waves * share).sin()
    aim.points[first + i] + aim.headings[first + i].perpendicular() * (sway * weave)
  })
}
