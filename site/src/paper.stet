// The paper, and what the pointer does on it.
import extra/gestures
import ./bezier { polyline }
import ./camera
import ./desk
import ./drawing { Drawing }
import ./gesture { Gesture, Trail }
import ./pen { Pen }

var gesture = Gesture()

// A stroke that's cut short, as by a phone call, is still a stroke.
fn finish(ended: Trail?) {
  trail = ended else return
  desk.draw(trail.points, trail.grain)
}

// A button that's let go in another window may never be reported.
task finish_on_leaving {
  loop {
    await Window.wait_for(["blur"])
    finish(@gesture.interrupt())
  }
}

pub view Paper() {
  <svg
    class="paper"
    role="img"
    aria-label="Drawing paper"
    on.pointerdown={@gesture.press(event, camera.place)}
    on.pointermove={if @gesture.move(event, camera.place) is some(motion) { camera.follow(motion) }}
    on.pointerup={finish(@gesture.release(event))}
    on.pointercancel={finish(@gesture.release(event))}
    on.contextmenu={event.prevent_default()}
    on.wheel={
      event.prevent_default()
      if @gesture.trail is none { camera.follow(gestures.wheel(event)) }
    }
  >
    <g
      class="sheet"
      transform="translate({camera.place.x} {camera.place.y}) scale({camera.place.scale})"
    >
      <Drawing bundles={desk.sketch.bundles} pen={Pen {}}/>
      if @gesture.trail is some(trail) { <path class="trail" d={polyline(trail.points)}/> }
    </g>
  </svg>
}
