// The keyboard's shortcuts.
import widgets/shortcuts { Command }
import widgets/toasts
import ./camera
import ./desk
import ./look { Layers }
import ./paper
import ./saving
import ./tool { Tool }

pub type Order =
  | pick_up(Tool)
  | neaten
  | switch_neatening
  | show(Layers)
  | adjust(by: Int)
  | zoom(factor: F64)
  | pan(right: F64, down: F64)
  | show_all
  | undo
  | redo
  | drop_flick
  | save

// As a constant, this would have to be proved valid for the claims in app.stet, which Stet can't
// do.
pub live commands: List<Command<Order>> = [
  Command { id: :pick_up(:draw), label: "Draw", keys: "d" },
  Command { id: :pick_up(:split), label: "Split", keys: "s" },
  Command { id: :pick_up(:merge), label: "Merge", keys: "m" },
  Command { id: :pick_up(:lift), label: "Lift", keys: "l" },
  Command { id: :pick_up(:trim), label: "Trim", keys: "t" },
  Command { id: :neaten, label: "Neaten", keys: "n" },
  Command { id: :switch_neatening, label: "Neaten as I draw", keys: "a" },
  Command { id: :drop_flick, label: "Call off a flick", keys: "escape" },
  Command { id: :adjust(-1), label: "Less eager", keys: "[" },
  Command { id: :adjust(1), label: "More eager", keys: "]" },
  Command { id: :save, label: "Save as SVG", keys: "mod+s" },
  Command { id: :show(:rough), label: "Show the rough", keys: "1" },
  Command { id: :show(:both), label: "Show both", keys: "2" },
  Command { id: :show(:clean), label: "Show the ink", keys: "3" },
  Command { id: :zoom(1.5), label: "Zoom in", keys: "plus" },
  Command { id: :zoom(1.0 / 1.5), label: "Zoom out", keys: "-" },
  Command { id: :pan(-1.0, 0.0), label: "Look left", keys: "shift+left" },
  Command { id: :pan(1.0, 0.0), label: "Look right", keys: "shift+right" },
  Command { id: :pan(0.0, -1.0), label: "Look up", keys: "shift+up" },
  Command { id: :pan(0.0, 1.0), label: "Look down", keys: "shift+down" },
  Command { id: :show_all, label: "Show all", keys: "0" },
  Command { id: :undo, label: "Undo", keys: "mod+z" },
  Command { id: :redo, label: "Redo", keys: "mod+shift+z" },
]

pub fn obey(order: Order) {
  match order {
    :pick_up(tool) => desk.pick_up(tool)
    :neaten => desk.neaten()
    // The switch is out of sight in its menu, so the key says which way it went.
    :switch_neatening => {
      is_on = not look.neatens_strokes
      look.set_neatening(is_on)
      toasts.show("Neaten as I draw is {if is_on { "on" } else { "off" }}.", duration: 2s)
    }
    // The other tools always show both layers, so this would seem to do nothing with one in hand.
    :show(layers) => {
      look.show(layers)
      desk.pick_up(:draw)
    }
    :adjust(by) => desk.set_eagerness((desk.sketch.eagerness + by).clamp(0, 10))
    // Moving the paper under a stroke would put a jump in it.
    :zoom(factor) => if not paper.is_in_use { camera.zoom(factor) }
    :pan(right, down) => if not paper.is_in_use { camera.pan(right, down) }
    :show_all => if not paper.is_in_use { camera.show(desk.sketch.bounds()) }
    :undo => desk.step_back()
    :redo => desk.step_forward()
    :drop_flick => paper.drop_flick()
    :save => saving.save_svg()
  }
}
