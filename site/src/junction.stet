// A junction is where a line's ink crosses or touches other ink, or itself.
import ./contact { Contact, contacts, distilled }
import ./end { End }
import ./finish { Finish }
import ./geometry { Bounds }
import ./inking { Inking }
import ./track { Track, hair }

// In pixels, how near the middles of two lines have to come to touch. At the usual weight, that's
// about where their ink overlaps.
pub const touching = 2.0

// In pixels, how near an end has to be to the middle of other ink to need no mending. The finest
// pen would show a wider gap.
pub const snug = 0.5

// The two sides of a corner are close together near its tip, but that's no junction. To meet
// itself, a line has to go this many times as far round as the gap that it leaves.
const least_detour = 12.0

// In steps. Nor is it one where the very tip of a corner folds back on itself.
const least_loop = 2.5

// Where a track meets the ink of the lines at some positions, in order. The track is part of the
// line `own`, or carries it on. Ink touches if its middle is within so many pixels.
pub fn junctions(
  track: Track,
  own: Int,
  inks: [Inking],
  among: [Int],
  pixels: F64,
) -> List<Contact> {
  line = inks[own].line
  bounds = Bounds.around(track.points)
  var found = List<Contact>()
  for i in among {
    ink = inks[i]
    if not ink.bounds.is_within(pixels, bounds) { continue }

    // A pen is no wider on the paper for being used from further off.
    near = pixels * min(1.0, min(line.grain, ink.line.grain))
    for piece in ink.pieces {
      var met = contacts(track, piece, near)
      if i == own {
        met.retain(
          each => ink.way_between(each.place, each.other_place)
            > least_detour * each.gap + least_loop * line.step
        )
      }

      found.append(distilled(met, line.step))

      // An end that rests on the track is a junction, even if the two come closer nearby.
      for end in [piece.span().from, piece.span().to] {
        resting = met.filter(each => (each.other_place - end).abs() <= hair)
        if resting.min_by(each => each.gap) is some(nearest) { found.push(nearest) }
      }
    }
  }

  found.sorted_by(contact => contact.place)
}

// A line's finish, with its cut and mended ends squared where they're on the side of other ink. One
// at a corner stays round, to fill it.
pub fn squared_off(own: Int, inks: [Inking], among: [Int]) -> Finish {
  ink = inks[own]
  if ink.finish.is_whole() { return Finish { ..ink.finish, squared: [] } }
  var squared = List<F64>()
  for piece in ink.pieces {
    for end in End.all.filter(each => not ink.is_untouched(piece.span(), each)) {
      place = end.of(piece.span())
      spot = Track.through([piece.point_at(place), piece.point_at(place)], start: place)
      if junctions(spot, own, inks, among, snug).any(met => met.room > touching) {
        squared.push(place)
      }
    }
  }

  Finish { ..ink.finish, squared }
}
