// The paper, and what the pointer does on it.
import extra/gestures
import ./bezier { polyline }
import ./camera
import ./curve { Curve }
import ./desk
import ./drawing { Drawing }
import ./gesture { Gesture, Trail }
import ./look
import ./pointer_path { moves_in }
import ./preview { Preview }
import ./pull { Pull }
import ./replay
import ./tool { Tool }

var gesture = Gesture()

// A trail keeps the tool that it began with.
var trail_tool = Tool.draw
pub live is_in_use = @gesture.trail is not none
live tool_in_use = if @gesture.trail is none { desk.tool } else { @trail_tool }

var press_closes_menu = false

// The Pen menu has gone by the time that the paper hears the press that closed it. This has been
// waiting for longer than the menu has, so it hears each press first.
task watch_pen_menu {
  loop {
    await Window.wait_for_press_outside(".pen-chooser")
    @press_closes_menu = not Window.find(".pen-chooser", "class").is_empty()
  }
}

fn press(event: PointerEvent) {
  if not @press_closes_menu { replay.stop() }
  if @gesture.trail is none { @trail_tool = desk.tool.for_press(event) }
  @gesture.press(event, camera.placement, closes_menu: @press_closes_menu)
}

fn move(event: PointerEvent) {
  if @gesture.trail is not none {
    for each in moves_in(event) { _ = @gesture.move(each, camera.placement) }
    if replay.is_playing and @gesture.is_marking() { replay.stop() }
  } else if @gesture.move(event, camera.placement) is some(motion) {
    camera.follow(motion)
  }
}

fn finish(ended: Trail?) {
  trail = ended else return
  desk.use_tool(@trail_tool, trail.points, trail.grain)
  if @trail_tool == :draw and not camera.prefers_stillness() {
    home = desk.sketch.bundles.last() else panic("A stroke has just been drawn.")
    pull.show(Curve.through(trail.points, trail.grain), home.line)
  }
}

// A stroke that's cut short, as by a phone call, is still a stroke, but half a flick isn't a flick.
fn cut_short(ended: Trail?) {
  if @trail_tool == :draw { finish(ended) }
}

pub fn drop_flick() {
  if @trail_tool != :draw { _ = @gesture.interrupt() }
}

// A button that's let go in another window may never be reported.
task finish_on_leaving {
  loop {
    await Window.wait_for(["blur"])
    cut_short(@gesture.interrupt())
  }
}

pub view Paper() {
  <svg
    class="paper using-{@tool_in_use.name} showing-{look.layers.name}"
    role="img"
    aria-label="Drawing paper"
    on.pointerdown={press(event)}
    on.pointermove={move(event)}
    on.pointerup={finish(@gesture.release(event))}
    on.pointercancel={cut_short(@gesture.release(event))}
    on.contextmenu={event.prevent_default()}
    on.wheel={
      event.prevent_default()
      if @gesture.trail is none { camera.follow(gestures.wheel(event)) }
    }
  >
    <g
      class="sheet"
      transform="translate({camera.placement.x} {camera.placement.y}) scale({camera.placement.scale})"
    >
      <Drawing bundles={replay.bundles} pen={look.pen}/>
      <Pull/>
      if @gesture.is_marking() and @gesture.trail is some(trail) {
        if @trail_tool != :draw {
          <Preview
            sketch={desk.sketch}
            tool={@trail_tool}
            flick={Curve.through(trail.points, trail.grain)}
          />
        }
        <path class="trail" d={polyline(trail.points)}/>
      }
    </g>
  </svg>
}
