// Sorts out what the pointers on the paper are doing: one leaves a trail, or some move the paper.
import extra/gestures { Motion, Placement, Pointers }
import ./camera { min_scale }
import ./geometry { Point, path_length, point, snapped }

// Where a pointer has been, on the paper.
pub data Trail { pointer: Int, is_finger: Bool, grain: F64, points: List<Point> }

pub type Gesture {
  pub readonly trail: Trail? = none,
  movers: Pointers = Pointers.new(),
  // Once someone has used a pen, a touch is a resting hand or a pan, and never a stroke.
  has_seen_pen: Bool = false,
}

// In pixels, how far the first finger of a pinch may slide before the second one lands.
const pinch_slack = 24.0

pub fn Gesture.new() -> Gesture { Gesture {} }

pub fn Gesture.press(edit self, event: PointerEvent, place: Placement) {
  if event.pen { @has_seen_pen = true }
  if @trail is some(trail) {
    // A touch is no stroke if it turns out to be the start of a pinch, or the hand that holds a
    // pen.
    is_barely_begun = path_length(trail.points) < pinch_slack * trail.grain
    if not (trail.is_finger and (is_barely_begun or event.pen)) { return }
    @trail = none
  }

  if event.pen { @movers = Pointers.new() }
  leaves_trail = event.button == 0 and @movers.count() == 0 and not (event.touch and @has_seen_pen)
  if event.touch or not leaves_trail { @movers.press(event) }
  if leaves_trail {
    @trail = Trail {
      pointer: event.id,
      is_finger: event.touch,
      // A sheet can't keep just any grain, and showing all of one may zoom out without limit.
      grain: 1.0 / max(place.scale, min_scale),
      points: [on_paper(event, place)],
    }
  }
}

// Returns how the paper should move, if it should.
pub fn Gesture.move(edit self, event: PointerEvent, place: Placement) -> Motion? {
  motion = @movers.move(event)
  if edit @trail is some(trail) {
    here = on_paper(event, place)
    if trail.pointer == event.id and trail.points.last() != here { trail.points.push(here) }
    return none
  }

  motion
}

// Call this when a pointer is lifted or canceled. Returns its trail, if it was leaving one.
pub fn Gesture.release(edit self, event: PointerEvent) -> Trail? {
  @movers.cancel(event)
  if @trail?.pointer == event.id { @trail.take() } else { none }
}

// Lets go of every pointer, for when their ends may never be heard.
pub fn Gesture.interrupt(edit self) -> Trail? {
  @movers = Pointers.new()
  @trail.take()
}

fn on_paper(event: PointerEvent, place: Placement) -> Point {
  (x, y) = place.point_under(event.x, event.y)
  snapped(point(x, y))
}
