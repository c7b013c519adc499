// A tip is where a piece of ink stops. These are the ways in which Neaten can move one.
import ./end { End }
import ./finish { Bare, Finish, Tail, reach_of }
import ./geometry { Point, direction }
import ./inking { Inking, leading_out }
import ./track { Span, Track, hair }

pub data Tip {
  // The position of its line among the inked ones.
  ink: Int,
  end: End,
  piece: Span,
  point: Point,
  // Straight on, away from the ink.
  heading: Point,
  reach: F64,
  // Whether it's an end of the whole line, and not the edge of a bare stretch between two pieces.
  is_outermost: Bool,
}

// The tips of a line that Neaten may move.
pub fn tips_of(inks: [Inking], i: Int) -> List<Tip> {
  ink = inks[i]
  if ink.line.is_dot() or (ink.line.is_closed and ink.finish.is_whole()) { return [] }
  var tips = List<Tip>()
  for k, piece in ink.pieces {
    for end in End.all {
      is_outermost = k == (if end == :first { 0 } else { ink.pieces.size - 1 })
      if is_outermost and ink.finish.at(end).is_left_alone { continue }
      place = end.of(piece.span())
      point = ink.route.point_at(place)
      tips.push(Tip {
        ink: i,
        end,
        piece: piece.span(),
        point,
        heading: direction(ink.route.point_at(place - end.outward * ink.line.step), point),
        reach: reach_of(ink.line),
        is_outermost,
      })
    }
  }

  tips
}

pub fn Tip.place(self) -> F64 { @end.of(@piece) }

// The place that's some way back along its piece, or at the piece's other end.
pub fn Tip.behind(self, length: F64) -> F64 {
  @place() - @end.outward * min(length, @piece.length())
}

// The way that it would go if it were carried straight on.
pub fn Tip.ahead(self, length: F64) -> Track {
  leading_out(@end, @place(), [@point, @point + @heading * length])
}

// A bare stretch that's already at the tip grows, so that one flick still restores all of it.
pub fn Tip.cut_back(self, to: F64, ink: Inking) -> Finish {
  var finish = ink.finish, is_grown = false
  for edit each in finish.bare {
    edge = @end.opposite().of(each.span())
    if ink.way_between(edge, @place()) > hair { continue }
    grown = @end.span(edge + (to - @place()), @end.of(each.span())).on(ink.line)
    each = Bare.of(grown, each.cause(ink.line))
    is_grown = true
  }

  if not is_grown { finish.bare.push(Bare.of(@end.span(to, @place()), :neaten)) }
  finish
}

// Sends the ink on from a place, through some points. It's none if they're out of reach of the end
// that the pad gave the line, however near they are to where the ink stops now.
pub fn Tip.led_on(self, from: F64, points: [Point], ink: Inking) -> Finish? {
  if not @is_outermost { return none }
  var tail = Tail { root: from, stop: @place(), points: [ink.route.point_at(from)] + points }
  if ink.finish.at(@end).tail is some(earlier) {
    if (from - earlier.root) * @end.outward > hair {
      kept = ink.route.part(@end.span(earlier.root, from)).points
      tail.points = (if @end == :first { kept.reversed() } else { kept }) + points
      tail.root = earlier.root
    }

    if (@place() - earlier.root) * @end.outward > 0.0 { tail.stop = earlier.stop }
  }

  if not tail.is_within_reach(@end, ink.line) { return none }
  var finish = ink.finish
  finish.bare.retain(each => (@end.of(each.span()) - @place()) * @end.outward < 0.0)
  finish.at(@end).tail = tail
  finish
}
