import ./curve { Curve }
import ./finish { Bare, Finish }
import ./geometry { Point, point }
import ./helpers/ruler { gap_to }
import ./helpers/shapes { arc, level, line, path }

fn inking_of(trace: [Point], finish: Finish = Finish {}) -> Inking {
  Inking(Frozen.of(Curve.through(trace, 1.0)), finish)
}

// How far along the first line each of its junctions is, to the nearest pixel.
fn places_on(inks: [Inking]) -> List<Int> {
  found = inks[0].pieces.flat_map(
    piece => junctions(piece, 0, inks, List.filled_by(inks.size, i => i), 2.0)
  )
  Set.of(found.map(contact => contact.place.round().to_int_clamped())).keys()
}

test "a crossing is one junction, however shallow, and so is an end that touches" {
  others = [
    line(50.0, -30.0, 50.0, 30.0), line(100.0, -5.0, 300.0, 5.0), line(350.0, 90.0, 350.0, 1.5),
    line(380.0, 90.0, 380.0, 2.5),
  ]
  expect places_on([inking_of(level(0.0))] + others.map(trace => inking_of(trace)))
    == [50, 200, 350]
}

test "a bare stretch makes no junction" {
  post = inking_of(line(50.0, -30.0, 50.0, 30.0), finish: Finish {
    bare: [Bare { from: 20.0, to: 40.0 }],
  })

  expect places_on([inking_of(level(0.0)), post]) == []
}

test "a line meets itself where it crosses, but not at a sharp corner or where a loop closes" {
  knot = path([(0.0, 0.0), (100.0, 0.0), (100.0, 40.0), (60.0, 40.0), (60.0, -20.0)])
  expect places_on([inking_of(knot)]) == [60, 220]
  expect places_on([inking_of(path([(0.0, 0.0), (200.0, 0.0), (0.0, 70.0)]))]) == []
  ring = Frozen.of(Curve.through(arc(50.0, 0.0, 358.0), 1.0, is_closed: true))
  expect places_on([Inking(ring, Finish {})]) == []
}

type Spots = List<(u8, u8)> where 2 <= it.size <= 6

fn track_of(spots: Spots) -> Track {
  Track.of(Curve.through(spots.map(((x, y)) => point(F64(x), F64(y))), 1.0))
}

test "the search finds every step that has an end near the other track" (a: Spots, b: Spots) {
  (first, second) = (track_of(a), track_of(b))
  found = contacts(first, second, 3.0)
  for contact in found {
    expect gap_to(second.points, first.point_at(contact.place)) <= 3.001
  }

  for i, spot in first.points {
    if gap_to(second.points, spot) < 2.999 {
      expect found.any(contact => (contact.place - first.places[i]).abs() <= 4.5)
    }
  }
}
