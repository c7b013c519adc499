// The page is one sheet of paper that fills the window, with its controls floating over it.
import extra/zoomable/buttons
import widgets/dialog
import widgets/shortcuts
import widgets/toasts
import widgets/tooltips
import ./camera
import ./commands { obey }
import ./desk
import ./dock { Dock }
import ./paper { Paper }
import ./shelf
import ./sketchbook
import ./top_bar { TopBar }

// A sheet is only deleted once the artist has said yes.
claim before shelf.erase(_) { dialog.confirm returned true }
claim never uses shelf.write except [sketchbook.keep]

// The desk is only cleared to open a sheet, or once its own version has left the shelf.
claim never uses desk.lay_out except [sketchbook.lay_out, sketchbook.take_in]

var listener = shortcuts.Listener()

view Page() {
  <main
    class="pad light"
    on.keydown={if @listener.press(event, commands.commands) is some(order) { obey(order) }}
  >
    <Paper/>
    if desk.sketch.strokes.is_empty() and not sketchbook.is_loading and not paper.is_in_use {
      <p class="invitation">"Draw a line. Now draw it again."</p>
    }
    <TopBar/>
    <Dock/>
    <div class="zoom">
      <buttons.Buttons
        can_zoom_in={camera.placement.scale < camera.max_scale}
        can_zoom_out={true}
        on.zoom={obey(if value == 0.0 { :show_all } else { :zoom(value) })}
      />
    </div>
    <dialog.ConfirmDialog/>
    <toasts.ToastList/>
    <tooltips.Tooltips/>
  </main>
}
