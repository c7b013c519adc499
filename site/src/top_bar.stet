// The title, the tally, and the buttons that act on the whole sheet.
import icons { Icon }
import ./desk
import ./gallery { Gallery }
import ./help { Help }
import ./replay
import ./saving { SaveMenu }
import ./sketchbook

type Panel = gallery | help

pub view TopBar() {
  var panel: Panel? = none

  <header class="top-bar">
    <hgroup><h1>"The Line You Meant"</h1><Tally/></hgroup>
    <ReplayButton/>
    <button class="ghost" on.click={@panel = :gallery}>
      <Icon name={icons.book_open}/><span class="word">"Sketchbook"</span>
    </button>
    <button class="ghost icon" aria-label="Help" data-tip="Help" on.click={@panel = :help}>
      <Icon name={icons.circle_question_mark}/>
    </button>
    <button on.click={sketchbook.open_new()}>
      <Icon name={icons.plus}/><span class="word">"New sheet"</span>
    </button>
    <SaveMenu/>
  </header>
  if @panel == :gallery { <Gallery on.close={@panel = none}/> }
  if @panel == :help { <Help on.close={@panel = none}/> }
}

view Tally() {
  live strokes = desk.sketch.strokes.size.with_noun("stroke", "strokes")
  live lines = desk.sketch.inked().size.with_noun("line", "lines")

  <p class="tally" role="status">"{@strokes}, {@lines}"</p>
}

view ReplayButton() {
  <button
    class="ghost"
    aria-pressed={replay.is_playing}
    disabled={desk.sketch.strokes.is_empty()}
    on.click={if replay.is_playing { replay.stop() } else { replay.play() }}
  >
    <Icon name={icons.play}/><span class="word">"Replay"</span>
  </button>
}
