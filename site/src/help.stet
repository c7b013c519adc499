import widgets/dialog
import widgets/shortcuts
import ./commands

pub view Help(on.close) {
  <dialog.Dialog class="help" aria-label="How it works" on.close={on.close()}>
    <h2 tabindex="-1" autofocus>"How it works"</h2>
    <p>
      "Sketch the way you would on paper. Strokes that run together are gathered into a bundle, and "
      "inked as one line that leans toward your latest tries. Strokes that cross or fork stay "
      "apart, and every one of them stays behind the ink as a pale blue ghost."
    </p>
    <ul>
      <li>
        <b>"Eagerness"</b>
        " sets how far apart two tries can be and still combine. It leaves alone the lines that you've split, merged, lifted, trimmed or neatened."
      </li>
      <li>
        <b>"Split"</b>
        " and "
        <b>"Merge"</b>
        " put it right when the pad guesses wrong. Hold Alt or Shift to flick without putting the pencil down."
      </li>
      <li>
        <b>"Lift"</b>
        " takes the ink off a guide line or a mistake, so that it isn't in the art that you save."
      </li>
      <li>
        <b>"Trim"</b>
        " bares a line from one junction to the next, so that it can pass behind something."
      </li>
      <li>
        <b>"Neaten"</b>
        " mends every end that overshoots another line or stops just short. To put one back, flick it with Trim."
      </li>
      <li>
        <b>"Neaten as I draw"</b>
        ", in the Pen menu, mends the ends of each line as you draw it or go over it. It moves no other line."
      </li>
      <li>
        "Move the paper with two fingers, the wheel or the right button. Zoom in for fine detail."
      </li>
    </ul>
    <shortcuts.Sheet class="wide-only" commands={commands.commands}/>
    <footer class="row"><button class="end" on.click={on.close()}>"Close"</button></footer>
  </dialog.Dialog>
}
