import icons { Icon }
import extra/zoomable/buttons
import widgets/dialog
import widgets/toasts
import widgets/tooltips
import ./camera
import ./desk
import ./dock { Dock }
import ./gallery { Gallery }
import ./paper { Paper }
import ./replay
import ./saving { SaveMenu }
import ./sketchbook

var is_browsing = false

view Page() {
  <main class="pad light">
    <Paper/>
    <TopBar/>
    <div class="zoom">
      <buttons.Buttons
        can_zoom_in={camera.place.scale < camera.max_scale}
        can_zoom_out={true}
        on.zoom={if value == 0.0 { camera.show(desk.sketch.bounds()) } else { camera.zoom(value) }}
      />
    </div>
    <Dock/>
    if @is_browsing { <Gallery on.close={@is_browsing = false}/> }
    <dialog.ConfirmDialog/>
    <toasts.ToastList/>
    <tooltips.Tooltips/>
  </main>
}

view TopBar() {
  live strokes = desk.sketch.strokes.size.with_noun("stroke", "strokes")
  live lines = desk.sketch.inked().size.with_noun("line", "lines")

  <header class="top-bar">
    <hgroup>
      <h1>"The Line You Meant"</h1>
      <p class="tally">"{@strokes}, {@lines}"</p>
    </hgroup>
    <button
      class="ghost"
      aria-pressed={replay.is_playing}
      disabled={desk.sketch.strokes.is_empty()}
      on.click={if replay.is_playing { replay.stop() } else { replay.play() }}
    >
      <Icon name={icons.play}/><span class="word">"Replay"</span>
    </button>
    <button class="ghost" on.click={@is_browsing = true}>
      <Icon name={icons.book_open}/><span class="word">"Sketchbook"</span>
    </button>
    <button on.click={sketchbook.open_new()}>
      <Icon name={icons.plus}/><span class="word">"New sheet"</span>
    </button>
    <SaveMenu/>
  </header>
}
