// Sorts out what the pointers on the paper are doing: one leaves a trail, or some move the paper.
import extra/gestures { Motion, Placement, Pointers }
import ./camera { min_scale }
import ./geometry { Point, distance, path_length, point, snapped }

// Where a pointer has been, on the paper.
pub data Trail { pointer: Int, is_finger: Bool, grain: F64, points: List<Point> }

pub type Gesture {
  pub readonly trail: Trail? = none,
  // Where on the screen the trail began, for as long as it's only a click that closed a menu.
  click: Point? = none,
  movers: Pointers = Pointers.new(),
  // Once someone has used a pen, a touch is a resting hand or a pan, and never a stroke.
  has_seen_pen: Bool = false,
}

// In pixels, how far the first finger of a pinch may slide before the second one lands.
const pinch_slack = 24.0

// In pixels, how far a press that closes a menu has to go to be more than a click.
const least_drag = 8.0

pub fn Gesture.new() -> Gesture { Gesture {} }

// Whether there's a trail that would be a stroke or a flick if it ended now.
pub fn Gesture.is_marking(self) -> Bool { @trail is not none and @click is none }

pub fn Gesture.press(
  edit self,
  event: PointerEvent,
  placement: Placement,
  closes_menu: Bool = false,
) {
  if event.pen { @has_seen_pen = true }
  if @trail is some(trail) {
    // A touch is no stroke if it turns out to be the start of a pinch, or the hand that holds a
    // pen.
    is_barely_begun = path_length(trail.points) < pinch_slack * trail.grain
    if not (trail.is_finger and (is_barely_begun or event.pen)) { return }
    @trail = none
  }

  if event.pen { @movers = Pointers.new() }
  leaves_trail = event.button == 0 and @movers.count() == 0 and not (event.touch and @has_seen_pen)
  if event.touch or not leaves_trail { @movers.press(event) }
  if leaves_trail {
    @click = if closes_menu { point(event.x, event.y) } else { none }
    @trail = Trail {
      pointer: event.id,
      is_finger: event.touch,
      // A sheet can't keep just any grain, and showing all of one may zoom out without limit.
      grain: 1.0 / max(placement.scale, min_scale),
      points: [on_paper(event, placement)],
    }
  }
}

// Returns how the paper should move, if it should.
pub fn Gesture.move(edit self, event: PointerEvent, placement: Placement) -> Motion? {
  motion = @movers.move(event)
  if edit @trail is some(trail) {
    here = on_paper(event, placement)
    if trail.pointer != event.id { return none }
    if trail.points.last() != here { trail.points.push(here) }
    if @click is some(start) and distance(start, point(event.x, event.y)) >= least_drag {
      @click = none
    }

    return none
  }

  motion
}

// Call this when a pointer is lifted or canceled. Returns its trail, if it was leaving one.
pub fn Gesture.release(edit self, event: PointerEvent) -> Trail? {
  @movers.cancel(event)
  if @trail?.pointer == event.id { @end_trail() } else { none }
}

// Lets go of every pointer, for when their ends may never be heard.
pub fn Gesture.interrupt(edit self) -> Trail? {
  @movers = Pointers.new()
  @end_trail()
}

fn Gesture.end_trail(edit self) -> Trail? {
  ended = @trail.take()
  if @click is none { ended } else { none }
}

fn on_paper(event: PointerEvent, placement: Placement) -> Point {
  (x, y) = placement.point_under(event.x, event.y)
  snapped(point(x, y))
}
