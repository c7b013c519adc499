// Where two tracks cross or touch.
import ./geometry { Point, distance, share_along }
import ./track { Track, hair }

pub data Contact {
  place: F64,
  other_place: F64,
  // The other track's point there, and how much of it lies between that and its nearer end.
  point: Point,
  room: F64,
  gap: F64,
  is_crossing: Bool,
}

// Where a step of one track crosses a step of another, or has an end that's `near` to it or nearer.
// They're in order along the first.
pub fn contacts(track: Track, other: Track, near: F64) -> List<Contact> {
  var found = List<Contact>()
  search(edit found, track, 0, track.steps(), other, 0, other.steps(), near)
  found.sorted_by(contact => contact.place)
}

// No point of a run of steps is further from its middle one than the walk there. So runs that are
// further apart than both walks are passed over, and of any others, the longer is halved.
fn search(
  edit found: List<Contact>,
  a: Track,
  a_from: Int,
  a_to: Int,
  b: Track,
  b_from: Int,
  b_to: Int,
  near: F64,
) {
  (a_middle, b_middle) = ((a_from + a_to) / 2, (b_from + b_to) / 2)
  a_walk = max(a.walked[a_middle] - a.walked[a_from], a.walked[a_to] - a.walked[a_middle])
  b_walk = max(b.walked[b_middle] - b.walked[b_from], b.walked[b_to] - b.walked[b_middle])
  if distance(a.points[a_middle], b.points[b_middle]) > a_walk + b_walk + near + hair { return }

  if a_middle > a_from and (a_walk > b_walk or b_middle == b_from) {
    search(edit found, a, a_from, a_middle, b, b_from, b_to, near)
    search(edit found, a, a_middle, a_to, b, b_from, b_to, near)
  } else if b_middle > b_from {
    search(edit found, a, a_from, a_to, b, b_from, b_middle, near)
    search(edit found, a, a_from, a_to, b, b_middle, b_to, near)
  } else {
    add_contacts(edit found, a, a_from, b, b_from, near)
  }
}

// Two steps that don't cross come nearest at an end of one. If they overlap, that's a tie.
fn add_contacts(edit found: List<Contact>, a: Track, i: Int, b: Track, j: Int, near: F64) {
  (p, q, r, s) = (a.points[i], a.points[i + 1], b.points[j], b.points[j + 1])
  var crossing = crossing_shares(p, q - p, r, s - r)
  if crossing is some((t, u)) and not (0.0 <= t <= 1.0 and 0.0 <= u <= 1.0) { crossing = none }
  shares: List<(F64, F64)> = if crossing is some(both) {
    [both]
  } else {
    [
      (0.0, share_along(r, s, p)),
      (1.0, share_along(r, s, q)),
      (share_along(p, q, r), 0.0),
      (share_along(p, q, s), 1.0),
    ]
  }

  for (share, other_share) in shares {
    point = r.mix(s, other_share)
    gap = distance(p.mix(q, share), point)
    if gap > near { continue }
    other_place = b.places[j] + (b.places[j + 1] - b.places[j]) * other_share
    found.push(Contact {
      place: a.places[i] + (a.places[i + 1] - a.places[i]) * share,
      other_place,
      point,
      room: min(other_place - b.span().from, b.span().to - other_place),
      gap,
      is_crossing: crossing is not none,
    })
  }
}

// How many of each stride it takes from its start to where the two lines cross. It's none if
// they're parallel.
pub fn crossing_shares(a: Point, a_stride: Point, b: Point, b_stride: Point) -> (F64, F64)? {
  area = a_stride.cross(b_stride)
  if area.abs() <= 0.001 * a_stride.length() * b_stride.length() { return none }
  ((b - a).cross(b_stride) / area, (b - a).cross(a_stride) / area)
}

// Tracks that meet at a slant are in contact for several steps. Of each such run, these are the
// crossings, or if there are none, the first and last place where the two come closest.
pub fn distilled(found: [Contact], longest_step: F64) -> List<Contact> {
  var kept = List<Contact>(), start = 0
  for end in 1..=found.size {
    if end < found.size and found[end].place - found[end - 1].place <= 2.0 * longest_step {
      continue
    }

    run = found[start..end]
    start = end
    least = run.map(each => each.gap).min() else panic("A run has a contact.")
    closest = run.filter(each => each.gap <= least + hair)
    crossings = run.filter(each => each.is_crossing)
    kept.append(
      if crossings.is_empty() { [closest[0], closest[closest.size - 1]] } else { crossings }
    )
  }

  kept
}
