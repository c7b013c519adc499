// Neaten's rules. Each works out how one tip could be mended, and changes nothing.
import ./bezier { Bezier }
import ./contact { Contact, contacts, crossing_shares }
import ./end { End }
import ./finish { Finish, reach_of, whole_of }
import ./geometry { Bounds, Point, direction, distance, straight_on }
import ./inking { Inking }
import ./junction { junctions, snug, touching }
import ./tip { Tip, tips_of }
import ./track { Track, hair }

// In reaches. Two lines run side by side if, this far back from an end, they've parted by less than
// this.
const look_back = 3.0
const widest_parting = 0.75

// In reaches, how much of a line bends when it curves in.
const bend_length = 0.9

// How many steps a curved tail has.
const tail_steps = 6

// In the order that they're tried.
pub type Rule = close_up | cut_back | carry_on | meet | curve_in

// The lines that are being mended.
pub data Work {
  inks: List<Inking>,
  // For each, the positions of all those that could come into mending its ends.
  neighbors: List<List<Int>>,
  // The positions of any that have to stay as they are, and so can't come to meet an end.
  fixed: List<Int> = [],
}

// An end that leaves its course, and the spot on other ink that it makes for.
pub data Bend { ink: Int, end: End, toward: Point }

fn Bend.of(tip: Tip, toward: Point) -> Bend { Bend { ink: tip.ink, end: tip.end, toward } }

// The finish that each of one or two lines gets, and the ends that it bends.
pub data Mend { finishes: List<(Int, Finish)>, bends: List<Bend> = [] }

fn Mend.of(tip: Tip, finish: Finish) -> Mend { Mend { finishes: [(tip.ink, finish)] } }

// What the first rule that fits a tip would do, of those up to `last_rule`.
pub fn Work.first_mend(self, tip: Tip, last_rule: Rule) -> Mend? {
  for rule in Rule.all[..=Int(last_rule)] {
    found = match rule {
      :close_up => @closed_up(tip).map(finish => Mend.of(tip, finish))
      :cut_back => @cut_back(tip).map(finish => Mend.of(tip, finish))
      :carry_on => @carried_on(tip).map(finish => Mend.of(tip, finish))
      :meet => @nearest_pairing(tip)?.mend
      :curve_in => @curved_in(tip)
    }

    if found is not none { return found }
  }

  none
}

pub fn Work.is_at_junction(self, tip: Tip) -> Bool {
  not junctions(tip.ahead(0.0), tip.ink, @inks, @neighbors[tip.ink], snug).is_empty()
}

fn Work.nearest_junction(self, track: Track, tip: Tip) -> Contact? {
  met = junctions(track, tip.ink, @inks, @neighbors[tip.ink], snug) + @fixed_ends(track, tip)
  met.min_by(each => (each.place - tip.place()).abs())
}

// An end that can't move is never made snug, so it's a junction if it only just touches a track.
// The tip of a line that crosses there isn't another.
fn Work.fixed_ends(self, track: Track, tip: Tip) -> List<Contact> {
  near = 2.0 * @inks[tip.ink].line.step
  var ends = List<Contact>()
  for i in @fixed {
    met = junctions(track, tip.ink, @inks, [i], touching)
    for end in met.filter(each => each.room <= hair) {
      if not met.any(each => each.is_crossing and (each.place - end.place).abs() <= near) {
        ends.push(end)
      }
    }
  }

  ends
}

// An end that stops just short of the middle of other ink looks as if it's at a junction. It's made
// snug before anything is cut back, or it could be cut away from what it touches.
fn Work.closed_up(self, tip: Tip) -> Finish? {
  touched = junctions(tip.ahead(0.0), tip.ink, @inks, @neighbors[tip.ink], touching)
  gap = try touched
    .filter(met => (met.point - tip.point).dot(tip.heading) > 0.0)
    .map(met => met.gap)
    .min()
  @carried_on(Tip { ..tip, reach: min(3.0 * gap, tip.reach) })
}

// It looks further back than it can cut, or a line that's crossed at a slant just out of reach
// would seem to touch within it.
fn Work.cut_back(self, tip: Tip) -> Finish? {
  ink = @inks[tip.ink]
  last_of_it = ink.route.part(tip.end.span(tip.behind(1.5 * tip.reach), tip.place()))
  met = try @nearest_junction(last_of_it, tip)
  if hair < (met.place - tip.place()).abs() <= tip.reach {
    tip.cut_back(met.place, ink)
  } else {
    none
  }
}

fn Work.carried_on(self, tip: Tip) -> Finish? {
  met = try @nearest_junction(tip.ahead(tip.reach), tip)

  // If all that it would touch is an end that faces it, each has to come halfway. Otherwise the
  // brush would be pinched there.
  if @nearest_pairing(tip) is some(pairing)
      and faces(tip, pairing.other)
      and distance(pairing.other.point, met.point) <= @inks[tip.ink].line.step {
    return none
  }

  tip.led_on(tip.place(), [met.point], @inks[tip.ink])
}

// The other end, and how the two are brought together.
type Pairing { other: Tip, mend: Mend }

fn Work.nearest_pairing(self, tip: Tip) -> Pairing? {
  spot = Bounds { low: tip.point, high: tip.point }
  var others = List<Tip>()
  for i in @neighbors[tip.ink] {
    ink = @inks[i]
    if ink.bounds.is_within(tip.reach + reach_of(ink.line), spot) {
      others.append(tips_of(@inks, i))
    }
  }

  for other in others.sorted_by(each => distance(each.point, tip.point)) {
    (ours, theirs) = ways_to_meet(tip, other) else continue
    if @is_at_junction(other) or @cut_back(other) is not none { continue }
    first = tip.led_on(tip.place(), ours, @inks[tip.ink]) else continue
    ink = if other.ink == tip.ink { Inking(@inks[tip.ink].line, first) } else { @inks[other.ink] }
    second = other.led_on(other.place(), theirs, ink) else continue

    // An end that can't move can't come halfway, so this one goes all the way.
    if faces(tip, other) and @fixed.has(other.ink) {
      across = ours + theirs.reversed()[1..] + [other.point]
      finish = tip.led_on(tip.place(), across, @inks[tip.ink]) else continue
      return Pairing {
        other,
        mend: Mend { ..Mend.of(tip, finish), bends: bend_to_face(tip, other) },
      }
    }

    finishes = [(tip.ink, first), (other.ink, second)].list()
    bends = bend_to_face(tip, other) + bend_to_face(other, tip)
    return Pairing { other, mend: Mend { finishes, bends } }
  }

  none
}

// An end bends to one that it faces, unless that's in its path.
fn bend_to_face(tip: Tip, other: Tip) -> List<Bend> {
  is_aside = tip.heading.cross(other.point - tip.point).abs() > touching
  if faces(tip, other) and is_aside { [Bend.of(tip, other.point)] } else { [] }
}

// The points that would take each of two ends to the other.
fn ways_to_meet(a: Tip, b: Tip) -> (List<Point>, List<Point>)? {
  if faces(a, b) {
    handle = distance(a.point, b.point) / 3.0
    bridge = Bezier {
      from: a.point,
      out: a.point + a.heading * handle,
      into: b.point + b.heading * handle,
      to: b.point,
    }

    points = List.filled_by(2 * tail_steps + 1, i => bridge.at(F64(i) / F64(2 * tail_steps)))
    return (points[1..=tail_steps].list(), points[tail_steps..2 * tail_steps].reversed())
  }

  // Ends that would hardly have to turn aren't short of a corner.
  if a.heading.dot(-b.heading) > straight_on { return none }
  (to_a, to_b) = try crossing_shares(a.point, a.heading, b.point, b.heading)
  if not (hair < to_a <= a.reach and hair < to_b <= b.reach) { return none }
  corner = a.point + a.heading * to_a
  ([corner], [corner])
}

// Whether each points at the other, across a gap that both can reach over.
fn faces(a: Tip, b: Tip) -> Bool {
  across = direction(a.point, b.point)
  distance(a.point, b.point) <= min(a.reach, b.reach)
    and a.heading.dot(across) >= straight_on
    and b.heading.dot(-across) >= straight_on
}

fn Work.curved_in(self, tip: Tip) -> Mend? {
  spot = Bounds { low: tip.point, high: tip.point }
  var choices = List<Contact>()
  for i in @neighbors[tip.ink] {
    ink = @inks[i]
    if i == tip.ink or not ink.bounds.is_within(tip.reach / 2.0, spot) { continue }
    for piece in ink.pieces {
      met = nearest_on(piece, tip.point, tip.reach / 2.0) else continue
      if not runs_beside(tip, @inks[tip.ink], piece, met) { choices.push(met) }
    }
  }

  nearest = try choices.min_by(met => met.gap)
  finish = try bent_to(nearest, tip, @inks[tip.ink])
  Mend { ..Mend.of(tip, finish), bends: [Bend.of(tip, nearest.point)] }
}

fn nearest_on(piece: Track, spot: Point, near: F64) -> Contact? {
  contacts(Track.through([spot, spot]), piece, near).min_by(met => met.gap)
}

// The other piece may stop before the look back does, so the gap there is taken to the way that it
// was heading. If it stops before it's even level with the tip, the two are end to end.
fn runs_beside(tip: Tip, ink: Inking, piece: Track, met: Contact) -> Bool {
  back = ink.route.point_at(tip.behind(look_back * tip.reach))
  level = nearest_on(piece, back, distance(back, met.point) + hair) else met
  heading = piece.heading_at(level.other_place, ink.line.step)
  (level.point - tip.point).dot(tip.heading) < 0.0
    and heading.length() > 0.0
    and heading.cross(back - level.point).abs() < met.gap + widest_parting * tip.reach
}

// The bend grows from nothing, so the line has no kink where it starts.
fn bent_to(met: Contact, tip: Tip, ink: Inking) -> Finish? {
  short_by = max((tip.end.of(whole_of(ink.line)) - tip.place()) * tip.end.outward, 0.0)
  length = min(bend_length * tip.reach - short_by, tip.piece.length() / 2.0)
  if length < met.gap { return none }
  from = tip.behind(length)
  points = List.filled_by(tail_steps, i => {
    share = F64(i + 1) / F64(tail_steps)
    ink.route.point_at(from + (tip.place() - from) * share)
      + (met.point - tip.point) * (share * share)
  })

  tip.led_on(from, points, ink)
}
