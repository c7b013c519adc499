// Measures the gap between two lines' ends, and how a flick lies to it. merging.stet says what
// comes of the answers.
import ./curve { Curve, Foot }
import ./end { End, ends_of }
import ./finish { reach_of }
import ./geometry { Point, distance, parallel }
import ./join { corner_between, corner_reach, overlap }
import ./meeting { same_way }
import ./spine { widest_bundle }
import ./touch { touch_reach, touches }

// In pixels, how near a flick has to pass to an end to be at it.
const end_reach = 40.0

// It lies between the last end of one line and the first of another.
pub data Gap { head: Curve, tail: Curve }

pub fn Gap.from(self) -> Point { End.last.point_of(@head) }

pub fn Gap.to(self) -> Point { End.first.point_of(@tail) }

// The gap on the shortest way from where a flick touches one line to where it touches the other.
// A loop has none.
pub fn flicked_gap(a: Curve, b: Curve, flick: Curve) -> Gap? {
  if a.is_closed or b.is_closed { return none }
  var ways = List<(F64, Gap)>()
  tails = ways_out(b, flick)
  for (to_head, head) in ways_out(a, flick) {
    for (to_tail, tail) in tails {
      gap = Gap { head, tail: tail.reversed() }
      ways.push((to_head + distance(gap.from(), gap.to()) + to_tail, gap))
    }
  }

  (try ways.min_by(way => way.0)).1
}

// A line, turned to run toward each of its ends, and how far that end is along it from a flick.
fn ways_out(line: Curve, flick: Curve) -> List<(F64, Curve)> {
  places = touches(line, flick).map(foot => foot.position * line.step).sorted_by(place => place)
  [(line.length() - places[places.size - 1], copy line), (places[0], line.reversed())]
}

// The gap between the same two lines' other ends.
pub fn Gap.opposite(self) -> Gap { Gap { head: @head.reversed(), tail: @tail.reversed() } }

// Whether any two of their ends are near enough to be worth a closer look.
pub fn have_a_gap(a: Curve, b: Curve) -> Bool {
  widest = max(widest_gap(a, b), corner_reach * (a.grain + b.grain))
  ends_of(a).any(from => ends_of(b).any(to => distance(from, to) <= widest))
}

fn widest_gap(a: Curve, b: Curve) -> F64 { widest_bundle * max(a.wobble(), b.wobble()) }

// Ends that overlap only have to be near each other's lines, and those at a corner near that.
pub fn Gap.can_close(self) -> Bool {
  if corner_between(@head, @tail) is not none { return true }
  distance(@from(), @tail.points[overlap(@head, @tail) else 0]) <= widest_gap(@head, @tail)
}

pub fn Gap.is_passed_by(self, flick: Curve) -> Bool {
  passes(flick, @from()) and passes(flick, @to())
}

fn passes(flick: Curve, end: Point) -> Bool { flick.foot(end).distance <= end_reach * flick.grain }

// Whether a flick goes through the two lines where they run side by side, and not from the end of
// one to the end of the other.
pub fn Gap.is_flicked_abreast(self, flick: Curve) -> Bool {
  if @is_spanned_by(flick) or @is_spanned_by(flick.reversed()) { return false }
  if @is_passed_by(flick) and (overlap(@head, @tail) is not none or @is_at_an_open_corner()) {
    return false
  }

  (on_head, on_tail) = (touches(@head, flick), touches(@tail, flick))
  is_beside(on_head, @tail, on_tail, flick) or is_beside(on_tail, @head, on_head, flick)
}

// A narrower V can't be told from two tries at one line.
fn Gap.is_at_an_open_corner(self) -> Bool {
  corner_between(@head, @tail) is not none
    and End.last.heading_of(@head).dot(End.first.heading_of(@tail)) > -same_way
}

// Ends that a tap would touch at once are too close for a flick to go from one to the other.
fn Gap.is_spanned_by(self, flick: Curve) -> Bool {
  distance(@from(), @to()) > touch_reach * flick.grain
    and distance(End.first.point_of(flick), @from()) <= reach_of(@head)
    and distance(End.last.point_of(flick), @to()) <= reach_of(@tail)
}

// Whether a spot that a flick touches on one line is beside the stretch that it touches of
// another.
fn is_beside(ours: [Foot], other: Curve, theirs: [Foot], flick: Curve) -> Bool {
  ours.any(own => {
    foot = other.foot(own.point, heading: own.heading)
    foot.room > 0.0
      and foot.heading.dot(own.heading).abs() > parallel
      and theirs.any(each => (each.position - foot.position).abs() * other.step <= flick.length())
  })
}
