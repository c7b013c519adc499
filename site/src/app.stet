import ./desk
import ./drawing { Drawing }
import ./pen { Pen }

view Page() {
  <main class="pad light">
    <svg class="paper" role="img" aria-label="Drawing paper">
      <Drawing bundles={desk.sketch.bundles} pen={Pen {}}/>
    </svg>
  </main>
}
