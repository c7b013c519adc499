const still = Placement {}

fn mouse(x: F64, button: Int = 0) -> PointerEvent { PointerEvent { id: 1, x, button } }

fn finger(id: Int, x: F64) -> PointerEvent { PointerEvent { id, x, touch: true } }

fn stylus(x: F64) -> PointerEvent { PointerEvent { id: 9, x, pen: true } }

fn across(trail: Trail?) -> List<F64> { (trail else return []).points.map(each => each.x) }

test "a trail is in the paper's units" {
  zoomed = Placement { x: 100.0, y: 0.0, scale: 2.0 }
  var gesture = Gesture()
  gesture.press(mouse(120.0), zoomed)
  expect gesture.move(mouse(181.0), zoomed) is none
  trail = gesture.release(mouse(181.0))
  expect across(trail) == [10.0, 40.5] and trail?.grain == 0.5
  expect gesture.release(mouse(181.0)) is none
}

test "the other mouse buttons move the paper" {
  var gesture = Gesture()
  gesture.press(mouse(0.0, button: 2), still)
  expect gesture.move(mouse(50.0), still)?.dx == 50.0
  expect gesture.release(mouse(50.0)) is none
}

test "a second finger makes a pinch, and leaves no mark" {
  var gesture = Gesture()
  gesture.press(finger(1, 100.0), still)
  gesture.press(finger(2, 200.0), still)
  expect gesture.move(finger(2, 300.0), still)?.scale == 2.0
  expect gesture.release(finger(1, 100.0)) is none and gesture.release(finger(2, 300.0)) is none
}

test "a stray finger doesn't spoil a stroke that's under way" {
  var gesture = Gesture()
  gesture.press(finger(1, 0.0), still)
  _ = gesture.move(finger(1, 80.0), still)
  gesture.press(finger(2, 500.0), still)
  expect gesture.move(finger(2, 600.0), still) is none
  expect gesture.release(finger(2, 600.0)) is none
  expect across(gesture.release(finger(1, 80.0))) == [0.0, 80.0]
}

test "a hand can rest on the glass while a pen draws" {
  var gesture = Gesture()
  gesture.press(finger(1, 500.0), still)
  gesture.press(stylus(0.0), still)
  _ = gesture.move(stylus(40.0), still)
  expect gesture.release(finger(1, 500.0)) is none
  expect across(gesture.release(stylus(40.0))) == [0.0, 40.0]
  gesture.press(finger(2, 500.0), still)
  expect gesture.trail is none
}

test "a hand that slides as it lands doesn't cost the pen its first stroke" {
  var gesture = Gesture()
  gesture.press(finger(1, 500.0), still)
  _ = gesture.move(finger(1, 530.0), still)
  gesture.press(stylus(0.0), still)
  _ = gesture.move(stylus(40.0), still)
  expect across(gesture.release(stylus(40.0))) == [0.0, 40.0]
  expect gesture.release(finger(1, 530.0)) is none
}

test "a press that closes a menu is a stroke from its start, once it has been 8 pixels away" {
  var gesture = Gesture()
  for (furthest, trail) in [(7.0, List<F64>()), (8.0, [0.0, -5.0, 8.0, 1.0])] {
    gesture.press(mouse(0.0), still, closes_menu: true)
    for x in [-5.0, furthest, 1.0] { _ = gesture.move(mouse(x), still) }
    expect across(if each(false, true) { gesture.release(mouse(1.0)) } else { gesture.interrupt() })
      == trail
  }
}

type Digit = Int where 1 <= it <= 3
type Touch = down(Digit, u8) | slide(Digit, u8) | up(Digit)

// Returns whether any of the touches left a stroke.
fn fidget(edit gesture: Gesture, touches: [Touch]) -> Bool {
  var has_marked = false
  for touch in touches {
    match touch {
      :down(id, x) => gesture.press(finger(id, F64(x)), still)
      :slide(id, x) => _ = gesture.move(finger(id, F64(x)), still)
      :up(id) => if gesture.release(finger(id, 0.0)) is not none { has_marked = true }
    }
  }

  has_marked
}

test "whatever a hand does, a pen's stroke is kept whole, and the hand leaves none beside it" (
  before: List<Touch>,
  during: List<Touch>,
  after: List<Touch>,
) {
  var gesture = Gesture()
  _ = fidget(edit gesture, before)
  gesture.press(stylus(0.0), still)
  expect not fidget(edit gesture, during)
  _ = gesture.move(stylus(40.0), still)
  expect across(gesture.release(stylus(40.0))) == [0.0, 40.0]
  expect not fidget(edit gesture, after)
}
