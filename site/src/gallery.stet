// The dialog in which to choose among the kept sheets.
import icons { Icon }
import widgets/dialog
import widgets/relative_time { RelativeTime }
import ./bezier { polyline }
import ./geometry { Bounds }
import ./sheet { Sheet }
import ./sketchbook

pub view Gallery(on.close) {
  <dialog.Dialog class="gallery" aria-label="Sketchbook" on.close={on.close()}>
    <h2>"Sketchbook"</h2>
    if sketchbook.newest_first.is_empty() {
      <p class="empty">"Every sheet that you draw on is kept here, in this browser."</p>
    }
    <ul tabindex="-1">
      for i, (key, _) in sketchbook.newest_first key key {
        sheet = sketchbook.sheet_at(key) else continue
        <Leaf
          sheet={sheet}
          number={i + 1}
          is_open={key == sketchbook.open_key}
          on.open={
            if key != sketchbook.open_key { sketchbook.open(key) }
            on.close()
          }
          on.delete={ask_to_delete(key)}
        />
      }
    </ul>
    <footer class="row">
      <button
        class="ghost"
        on.click={
          sketchbook.open_example()
          on.close()
        }
      >
        "Open the example"
      </button>
      <button class="end" on.click={on.close()}>"Close"</button>
    </footer>
  </dialog.Dialog>
}

action ask_to_delete(key: Text) {
  skip if running

  detail = "Its strokes will be gone for good."
  if await dialog.confirm(
    "Delete this sheet?",
    detail: detail,
    accept: "Delete",
    is_destructive: true,
  ) {
    sketchbook.tear_out(key)
  }
}

view Leaf(sheet: Sheet, number: Int, is_open: Bool, on.open, on.delete) {
  <li class.open={is_open}>
    <button class="plain thumbnail" aria-label="Open sheet {number}" on.click={on.open()}>
      <Thumbnail sheet={sheet}/>
    </button>
    <div class="caption">
      <span class="size">{sheet.strokes.size.with_noun("stroke", "strokes")}</span>
      <small class="muted"><RelativeTime at={sheet.changed} is_past={true}/></small>
    </div>
    <button class="ghost icon small" aria-label="Delete sheet {number}" on.click={on.delete()}>
      <Icon name={icons.trash_2}/>
    </button>
  </li>
}

// The rough strokes are quick to draw, and the ink would have to be worked out for every sheet.
view Thumbnail(sheet: Sheet) {
  live traces = sheet.strokes.map(stroke => stroke.trace())

  if not @traces.is_empty() {
    frame = Bounds.around(@traces.flat_map(trace => trace)).padded(30.0)
    <svg
      viewBox="{frame.low.x} {frame.low.y} {frame.extent().x} {frame.extent().y}"
      aria-hidden="true"
    >
      <path d={@traces.map(trace => polyline(trace)).join("")}/>
    </svg>
  }
}
