@import "stet/look";

@palette { color: #2f6fa8; gray: warm; buttons: ink }

:root {
  --paper: #faf6ec;
  --ink: #1c1a22;
  --pencil: #4f9fd6;
  --radius: 10px;
  --font-heading: "Iowan Old Style", "Palatino Linotype", Palatino, Georgia, serif;
}

.pad {
  position: fixed;
  inset: 0;
  overflow: hidden;
  background: var(--paper);
  color: var(--ink);
}

.paper {
  width: 100%;
  height: 100%;
  max-width: none;
  stroke-linecap: round;
  stroke-linejoin: round;
}

/* Ghosts are the pale blue that illustrators pencil in before they ink. */
.ghost-line {
  fill: none;
  stroke: var(--pencil);
  stroke-width: 1.3px;
  stroke-opacity: 0.45;
  vector-effect: non-scaling-stroke;
}

.inks { color: var(--ink) }
.inks.brush .ink { fill: currentColor }
.inks.liner .ink { fill: none; stroke: currentColor }
