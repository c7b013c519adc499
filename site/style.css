@import "stet/look";

@palette { color: #2f6fa8; gray: warm; buttons: ink }

:root {
  --paper: #faf6ec;
  --ink: #1c1a22;
  --pencil: #4f9fd6;
  --wet-ink: #d9482b;
  --radius: 10px;
  --font-heading: "Iowan Old Style", "Palatino Linotype", Palatino, Georgia, serif;
}

.pad {
  position: fixed;
  inset: 0;
  overflow: hidden;
  background: var(--paper);
  color: var(--ink);
}

.paper {
  width: 100%;
  height: 100%;
  max-width: none;
  cursor: crosshair;
  touch-action: none;
  user-select: none;
  stroke-linecap: round;
  stroke-linejoin: round;
}

/* Ghosts are the pale blue that illustrators pencil in before they ink. */
.ghost-line {
  fill: none;
  stroke: var(--pencil);
  stroke-width: 1.3px;
  stroke-opacity: 0.45;
  vector-effect: non-scaling-stroke;
}

.lifted .ghost-line { stroke: #8d8778 }

.inks { color: var(--ink); transition: opacity 0.2s }
.paper .ink { animation: dry 0.9s ease-out }

@keyframes dry {
  from { color: var(--wet-ink) }
}

.inks.brush .ink { fill: currentColor }
.inks.liner .ink { fill: none; stroke: currentColor }

.sheet { pointer-events: none }

.trail, .pull {
  fill: none;
  stroke: #2478b8;
  stroke-width: 2px;
  vector-effect: non-scaling-stroke;
}

.paper:not(.using-draw) .trail { stroke: var(--wet-ink); stroke-dasharray: 1 6; stroke-width: 3px }

/* A flick needs both layers, so the choice of what to show only applies while drawing. */
.showing-rough.using-draw .inks { visibility: hidden }
.showing-rough.using-draw .ghost-line { stroke: #3d3a45; stroke-opacity: 0.7 }
.showing-clean.using-draw .ghosts { visibility: hidden }

/* To sort out bundles, the artist needs to see which strokes are in which. */
:is(.using-split, .using-merge) .inks { opacity: 0.3 }
:is(.using-split, .using-merge) .bundle:not(.lifted) .ghost-line {
  stroke: oklch(0.58 0.17 var(--hue));
  stroke-opacity: 0.8;
}

.preview { fill: none; stroke: var(--wet-ink); stroke-width: 5px }
.preview path { vector-effect: non-scaling-stroke }
.preview .returning { stroke: var(--pencil) }
.preview.split path:first-child { stroke: var(--ink) }

/* The bars float over the paper, and only their controls take the pointer. */
.top-bar, .bottom-bar {
  position: absolute;
  inset-inline: 0;
  display: flex;
  gap: 8px;
  padding: 16px 20px;
  pointer-events: none;
  user-select: none;
}

.top-bar { top: 0; align-items: start }
.top-bar button, .dock { pointer-events: auto }
.top-bar hgroup { margin-inline-end: auto }

.top-bar h1 {
  margin: 0;
  text-shadow: 0 0 6px var(--paper);
  font-size: 1.6rem;
  font-style: italic;
  font-weight: 500;
  line-height: 1.15;
}

.tally {
  margin: 0;
  color: var(--muted-foreground);
  font-variant-numeric: tabular-nums;
}

.bottom-bar { bottom: 0; flex-direction: column; align-items: center }

.dock {
  display: flex;
  align-items: center;
  padding: 6px 0;
  border: 1px solid #e3dccb;
  border-radius: 16px;
  background: #fffefb;
  box-shadow: 0 6px 24px rgb(70 55 20 / 0.1);
}

.cluster { display: flex; align-items: center; gap: 2px; padding: 0 8px }
.cluster + .cluster { border-inline-start: 1px solid #e9e3d4 }

.zoom { position: absolute; right: 12px; bottom: 12px }

.eagerness { display: grid; gap: 0; width: 172px; padding: 0 16px; line-height: 1.1 }
.eagerness label { font-size: 0.78rem; font-weight: 500; text-align: center }
.eagerness input { width: 100%; height: 20px; min-height: 0; margin: 0 }

.eagerness .ends {
  display: flex;
  justify-content: space-between;
  color: var(--muted-foreground);
  font-size: 0.68rem;
}

.tools button[aria-pressed="true"] { background: var(--ink); color: var(--paper) }

.hint {
  margin: 0;
  padding: 2px 10px;
  border-radius: 8px;
  background: rgb(250 246 236 / 0.85);
  color: var(--muted-foreground);
  font-family: var(--font-heading);
  font-size: 1rem;
  font-style: italic;
  text-align: center;
}

.toasts { --toasts-inset: 68px 20px auto auto }

.layers { gap: 6px }
.pen-chooser { --popover-width: 13rem }
.pen-chooser .segmented > * { flex: 1 }

.gallery { width: min(46rem, 100vw - 24px); max-width: none }

.gallery ul {
  display: grid;
  grid-template-columns: repeat(auto-fill, minmax(9.5rem, 1fr));
  gap: 16px;
  margin: 16px 0;
  padding: 0;
  outline: none;
  list-style: none;
}

.gallery li { display: grid; grid-template-columns: 1fr auto; align-items: center; gap: 4px; margin: 0 }
.gallery .caption { display: grid; line-height: 1.25 }

.thumbnail {
  grid-column: 1 / -1;
  aspect-ratio: 4 / 3;
  overflow: hidden;
  border: 1px solid #e3dccb;
  border-radius: var(--radius);
  background: var(--paper);
}

.thumbnail:hover, .open .thumbnail { border-color: var(--primary) }
.thumbnail svg { width: 100%; height: 100%; fill: none; stroke: #3d3a45; stroke-linecap: round }
.thumbnail path { stroke-width: 0.7px; vector-effect: non-scaling-stroke }

.invitation {
  position: absolute;
  inset: 40% 24px auto;
  color: #8d8778;
  font: italic clamp(1.4rem, 4vw, 2.4rem) var(--font-heading);
  text-align: center;
  pointer-events: none;
  user-select: none;
}

.help { width: min(42rem, 100vw - 24px); max-width: none }
.help h2 { outline: none }
.help ul { padding-inline-start: 1.2em }
.help .shortcuts { display: block; columns: 2; column-gap: 40px; font-size: 0.9rem }

/* The dock reaches the zoom buttons, so they move up. */
@media (width < 1260px) {
  .zoom { bottom: 84px }
}

@media (width < 860px) {
  .top-bar, .bottom-bar { gap: 4px; padding: 10px }
  .top-bar h1 { font-size: clamp(1rem, 4.6vw, 1.4rem); white-space: nowrap }
  .tally { font-size: 0.8rem }
  .top-bar > button { width: 38px; padding: 0 }
  .word { position: absolute; width: 1px; height: 1px; overflow: hidden; clip-path: inset(50%) }
  .hint { font-size: 0.9rem; line-height: 1.25 }
  .toasts { --toasts-inset: 60px 10px auto auto }
}

/* The dock doesn't fit in one row. */
@media (width < 1020px) {
  .zoom { bottom: 180px; right: 2px }

  .dock {
    display: grid;
    grid-template: "tools tools neaten steps" "eagerness layers layers layers" / 1fr auto auto auto;
    gap: 4px 0;
    width: min(100%, 26rem);
  }

  .cluster { padding: 0 6px }
  .cluster + .cluster { border: 0 }
  .tools { grid-area: tools }
  .neaten { grid-area: neaten }
  :is(.tools, .neaten) button { flex: 1; flex-direction: column; gap: 2px; height: auto; padding: 5px 0; font-size: 0.75rem }
  .steps { grid-area: steps }
  .eagerness { grid-area: eagerness; width: auto; padding-inline: 12px 6px }
  .layers { grid-area: layers; gap: 2px }
  .layers .segmented button { padding-inline: 8px; font-size: 0.8rem }
}

@media (prefers-reduced-motion: reduce) {
  .paper .ink { animation: none }
}
