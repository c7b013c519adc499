// The controls along the bottom of the window.
import icons { Icon }
import ./desk
import ./tool { Tool }

pub view Dock() {
  <footer class="bottom-bar">
    <p class="hint">{desk.tool.hint}</p>
    <div class="dock"><Tools/><EagernessSlider/><Steps/></div>
  </footer>
}

view Tools() {
  <div class="cluster tools" role="group" aria-label="Tools">
    for tool in Tool.all {
      <button class="ghost" aria-pressed={desk.tool == tool} on.click={desk.pick_up(tool)}>
        <Icon
          name={match tool {
            :draw => icons.pencil
            :split => icons.split
            :merge => icons.merge
            :lift => icons.eraser
          }}
        />
        {tool.label}
      </button>
    }
  </div>
}

view EagernessSlider() {
  <div class="cluster eagerness">
    <label for="eagerness">"Eagerness"</label>
    <input
      id="eagerness"
      type="range"
      min="0"
      max="10"
      value={desk.sketch.eagerness}
      on.input={desk.set_eagerness(value)}
    />
    <div class="ends" aria-hidden="true"><span>"keep apart"</span><span>"combine"</span></div>
  </div>
}

view Steps() {
  <div class="cluster">
    <button
      class="ghost icon"
      aria-label="Undo"
      data-tip="Undo"
      disabled={not desk.history.can_undo()}
      on.click={desk.step_back()}
    >
      <Icon name={icons.undo_2}/>
    </button>
    <button
      class="ghost icon"
      aria-label="Redo"
      data-tip="Redo"
      disabled={not desk.history.can_redo()}
      on.click={desk.step_forward()}
    >
      <Icon name={icons.redo_2}/>
    </button>
  </div>
}
