import icons { Icon }
import extra/zoomable/buttons
import widgets/toasts
import widgets/tooltips
import ./camera
import ./desk
import ./dock { Dock }
import ./paper { Paper }
import ./saving { SaveMenu }

view Page() {
  <main class="pad light">
    <Paper/>
    <TopBar/>
    <div class="zoom">
      <buttons.Buttons
        can_zoom_in={camera.place.scale < camera.max_scale}
        can_zoom_out={true}
        on.zoom={if value == 0.0 { camera.show(desk.sketch.bounds()) } else { camera.zoom(value) }}
      />
    </div>
    <Dock/>
    <toasts.ToastList/>
    <tooltips.Tooltips/>
  </main>
}

view TopBar() {
  live strokes = desk.sketch.strokes.size.with_noun("stroke", "strokes")
  live lines = desk.sketch.inked().size.with_noun("line", "lines")

  <header class="top-bar">
    <hgroup>
      <h1>"The Line You Meant"</h1>
      <p class="tally">"{@strokes}, {@lines}"</p>
    </hgroup>
    <button
      on.click={
        desk.start_over()
        camera.show(none)
      }
    >
      <Icon name={icons.plus}/>"New sheet"
    </button>
    <SaveMenu/>
  </header>
}
