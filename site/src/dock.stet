// The controls along the bottom of the window.
import icons { Icon }
import widgets/menus
import ./commands { obey }
import ./desk
import ./look { Layers }
import ./pen { Nib }
import ./sketchbook
import ./tool { Tool }

pub view Dock() {
  <footer class="bottom-bar">
    <p class="hint">
      if sketchbook.is_example and desk.tool == :draw {
        "Many shaky tries, one sure line. Draw over the bird, or start a new sheet."
      } else {
        {desk.tool.hint}
      }
    </p>
    <div class="dock"><Tools/><NeatenButton/><EagernessSlider/><LayerSwitch/><Steps/></div>
  </footer>
}

view Tools() {
  <div class="cluster tools" role="group" aria-label="Tools">
    for tool in Tool.all {
      <button class="ghost" aria-pressed={desk.tool == tool} on.click={desk.pick_up(tool)}>
        <Icon
          name={match tool {
            :draw => icons.pencil
            :split => icons.split
            :merge => icons.merge
            :lift => icons.eraser
            :trim => icons.scissors
          }}
        />
        {tool.label}
      </button>
    }
  </div>
}

view NeatenButton() {
  <div class="cluster neaten">
    <button class="ghost" on.click={desk.neaten()}>
      <Icon name={icons.wand_sparkles}/>"Neaten"
    </button>
  </div>
}

view EagernessSlider() {
  <div class="cluster eagerness">
    <label for="eagerness">"Eagerness"</label>
    <input
      id="eagerness"
      type="range"
      min="0"
      max="10"
      value={desk.sketch.eagerness}
      on.input={desk.set_eagerness(value)}
    />
    <div class="ends" aria-hidden="true"><span>"keep apart"</span><span>"combine"</span></div>
  </div>
}

view LayerSwitch() {
  <div class="cluster layers">
    <div class="segmented" role="group" aria-label="What to show">
      for layers in Layers.all {
        <button aria-pressed={look.layers == layers} on.click={obey(:show(layers))}>
          {layers.label}
        </button>
      }
    </div>
    <PenChooser/>
  </div>
}

view PenChooser() {
  <menus.Popover
    class="ghost icon"
    aria-label="Pen"
    data-tip="Pen"
    popup_label="Choose a pen"
    popup_class="pen-chooser"
  >
    view label() { <Icon name={icons.pen_tool}/> }
    <div class="stack">
      <div class="segmented" role="group" aria-label="Nib">
        for nib in Nib.all {
          <button aria-pressed={look.pen.nib == nib} on.click={look.set_nib(nib)}>
            {nib.label}
          </button>
        }
      </div>
      <label>
        "Weight"
        <input
          type="range"
          min="1"
          max="12"
          value={look.pen.weight}
          on.input={look.set_weight(value)}
        />
      </label>
      <label>
        <input
          type="checkbox"
          role="switch"
          checked={look.neatens_strokes}
          on.change={look.set_neatening(checked)}
        />
        "Neaten as I draw"
      </label>
    </div>
  </menus.Popover>
}

view Steps() {
  <div class="cluster steps">
    <button
      class="ghost icon"
      aria-label="Undo"
      data-tip="Undo"
      disabled={not desk.can_undo}
      on.click={desk.step_back()}
    >
      <Icon name={icons.undo_2}/>
    </button>
    <button
      class="ghost icon"
      aria-label="Redo"
      data-tip="Redo"
      disabled={not desk.can_redo}
      on.click={desk.step_forward()}
    >
      <Icon name={icons.redo_2}/>
    </button>
  </div>
}
