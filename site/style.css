@import "stet/look";

@palette { color: #e0a04a }

:root {
  --font-heading: "Iowan Old Style", "Palatino Linotype", Palatino, Georgia, "Liberation Serif", serif;
  --night: #14110f;
  --cream: #f1e6cf;
  --dim: #b3a690;
  --rule: #3a322a;
  --amber: #f2b455;
}

body {
  background: var(--night);
}

main :is(h1, h2, p, ul, dl, dd) {
  margin: 0;
}

/* The page: the floor fills the window's height, with a column of words beside it. */

main {
  --stage: min(100dvh, 100vw - 25rem);
  display: grid;
  grid-template: "stage header" auto "stage panel" 1fr / var(--stage) 22rem;
  justify-content: center;
  gap: 0 1rem;
  min-height: 100dvh;
  background: var(--night);
  color: var(--cream);
}

main > header {
  grid-area: header;
  display: grid;
  gap: 0.75rem;
  padding: calc(var(--stage) * 0.04) 0 1rem;
  border-bottom: 1px solid var(--rule);
}

h1 {
  font-size: 1.85rem;
  font-weight: 400;
  font-style: italic;
  line-height: 1.1;
}

.floor-name { display: flex; align-items: center; margin-block: -0.3rem; }
.floor-name p { flex: 1; color: var(--dim); }
.trees { display: flex; width: 100%; }
.trees button { flex: 1; padding-inline: 0.4rem; }
.trees small { font-size: inherit; font-style: italic; color: var(--dim); }

.panel {
  grid-area: panel;
  display: flex;
  flex-direction: column;
  gap: 1rem;
  padding: 1rem 0 calc(var(--stage) * 0.045);
}

/* The tools. */

.lede { font: 1.15rem/1.4 var(--font-heading); }
.advice { min-height: 2lh; color: var(--dim); }

.tools {
  display: grid;
  grid-template-columns: repeat(3, 1fr);
  gap: 0.5rem;
}

.tools button {
  flex-direction: column;
  gap: 0.3rem;
  height: 4.25rem;
  border: 1px solid var(--rule);
  background: #1e1915;
  color: var(--dim);
}

.tools svg { width: 1.4rem; height: 1.4rem; }

.tools button[aria-pressed="true"] {
  border-color: var(--amber);
  background: #33260f;
  color: var(--amber);
}

.lamp-height {
  display: flex;
  align-items: center;
  gap: 1rem;
  color: var(--dim);
  white-space: nowrap;
}

.lamp-height input { flex: 1; }

.chalk-count { display: flex; align-items: center; }
.chalk-count p { flex: 1; color: #ff9fc0; font-variant-numeric: tabular-nums; }

.signs {
  display: grid;
  gap: 0.5rem;
  padding: 1rem 0 0;
  border-top: 1px solid var(--rule);
  list-style: none;
  color: var(--dim);
}

.signs strong { color: var(--cream); }

.onward { display: flex; gap: 0.5rem; margin-top: auto; }
.onward button { flex: 1; height: 3rem; font-size: 1rem; }
.toasts { --toasts-inset: 1rem 1rem auto auto; }

.notebook { width: 40rem; }

/* The zoom buttons and the plan, beside a part of the panel. Nothing moves when the plan appears. */

.kneeling { display: flex; align-items: center; gap: 0.6rem; min-height: 6rem; }
.kneeling > :first-child { flex: 1; }
.kneeling:has(.plan) .lede { font-size: 0.9rem; line-height: 1.25; }
.zoom-buttons { display: grid; gap: 0.4rem; }
.zoom-buttons button { border: 1px solid var(--rule); background: #1e1915; }

.plan { display: block; margin: 0; }

/* The tree's dot can overhang the plan, so the figure is lowered into the gap below it. */
.plan figcaption {
  margin: 0.375rem 0 -0.375rem;
  font-size: 0.8rem;
  line-height: 1rem;
  text-align: center;
  color: var(--dim);
}

.plan svg {
  display: block;
  width: 5rem;
  height: 5rem;
  overflow: visible;
  background: #2b241e;
  box-shadow: 0 0 0 1px #5a4d40;
  cursor: pointer;
  touch-action: none;
}

.plan-view { fill: #fff2; stroke: var(--cream); stroke-width: 0.6; }
.plan-tree { fill: #6f9a52; stroke: #24361c; stroke-width: 0.5; }
.plan-lamp { fill: #fff3cf; stroke: #f2b45580; stroke-width: 2; }

/* The results. */

.score {
  display: flex;
  align-items: baseline;
  justify-content: space-between;
  gap: 0.75rem;
  outline: none;
}

.score p { color: var(--dim); white-space: nowrap; }
.score strong { font: 3.25rem/1 var(--font-heading); color: var(--amber); }
.score h2 { font: italic 1.3rem/1.15 var(--font-heading); text-align: end; }

.unsaved { padding-left: 0.6rem; border-left: 3px solid #ff6161; font-size: 0.9rem; }

.discoveries { display: flex; gap: 2rem; }
.discoveries dt { color: var(--dim); }
.discoveries dd { font: 1.6rem var(--font-heading); }

.tally { display: grid; grid-template-columns: 1fr; gap: 0; }

.tally div {
  display: flex;
  padding: 0.25rem 0;
  border-top: 1px solid var(--rule);
}

.tally div::before { content: ""; width: 1.5rem; font-weight: 700; }
.tally .found::before { content: "✓"; color: #6fe39a; }
.tally .missed::before { content: "●"; color: #ffd23f; }
.tally .falsely-marked::before { content: "✕"; color: #ff6161; }
.tally dt { flex: 1; font: inherit; color: inherit; }
.tally dd { font-variant-numeric: tabular-nums; }

.aspects [role="tabpanel"] { margin: 0; padding: 0.6rem 0 0; }
.small-print { font-size: 0.78rem; line-height: 1.4; color: var(--dim); }
.looks { padding: 0; list-style: none; color: var(--cream); }
.looks li { display: flex; gap: 0.4rem; margin: 0; }
.looks svg { flex: none; width: 1.1rem; height: 1lh; }

/* The floor. Lengths inside its drawings are in tiles. */

.stage {
  grid-area: stage;
  position: sticky;
  top: 0;
  width: var(--stage);
  height: var(--stage);
  padding: calc(var(--stage) * 0.045);
  overflow: hidden;
}

.floor {
  position: relative;
  height: 100%;
  box-shadow: 0 0 0 4px #2b241e, 0 0 30px 4px #000;
  cursor: crosshair;
  touch-action: none;
  user-select: none;
}

.floor.grabs { cursor: grab; }
.floor.grabs:active { cursor: grabbing; }

/* There's nothing to drag on the roots at 1×, so one finger scrolls the page, and two still pinch. */
.floor.by-day:not(.zoomed) { cursor: auto; touch-action: pan-x pan-y; }

.floor canvas,
.floor > svg,
.excavation {
  position: absolute;
  inset: 0;
  width: 100%;
  height: 100%;
}

.floor > svg {
  overflow: visible;
  pointer-events: none;
}

.floor > svg.clipped { overflow: hidden; }

.tip { fill: #fff2; stroke: #fff; stroke-width: 0.09; filter: drop-shadow(0 0 0.08px #000); }
.leaf { fill: #4d6b3a; stroke: #24361c; stroke-width: 0.07; }
.bark { fill: #4a3222; stroke: #4a3222; stroke-width: 0.3; stroke-dasharray: 0.45 0.15; }
.wood { fill: #a37c50; stroke: #75542f; stroke-width: 0.08; }
.lamp-shadow { fill: #0007; filter: blur(0.25px); }
.lamp-body { stroke: #4a200d; stroke-width: 0.07; }

.caption {
  font: italic 1.15px var(--font-heading);
  text-anchor: middle;
  text-rendering: geometricPrecision;
  fill: #fff8e6;
  stroke: #1d130a;
  stroke-width: 0.3;
  stroke-linejoin: round;
  paint-order: stroke;
}

.excavation.put-away { visibility: hidden; }
.zoomed .excavation { overflow: clip; }

/* trench.stet keeps labels apart by `label_width` and `label_height`, which allow for this size. */
.excavation li {
  position: absolute;
  translate: -50% -50%;
  padding: 0.1em 0.55em;
  border-radius: 1em;
  background: #14110fe6;
  font-size: max(0.6rem, var(--stage) * 0.017);
  list-style: none;
  white-space: nowrap;
}

.branch-found { color: #8ff0b2; }
.branch-smudged { color: #cdb4ff; }
.branch-missed { color: #ffd23f; }
.branch-too_deep { color: var(--dim); }

.ring {
  position: absolute;
  translate: -50% -50%;
  width: 7%;
  height: 7%;
  border: 3px solid #fff;
  border-radius: 50%;
  box-shadow: 0 0 0 2px #000a, inset 0 0 0 2px #000a;
}

@media (prefers-reduced-motion: no-preference) {
  .excavation :is(canvas, li, .ring) { animation: dawn 0.8s ease-out; }
  .flame { animation: flicker 1.7s ease-in-out infinite; }
}

@keyframes dawn {
  from { opacity: 0; }
}

@keyframes flicker {
  25% { transform: scale(1.06) rotate(4deg); }
  45% { transform: scale(0.95) rotate(-3deg); }
  70% { transform: scale(1.03) rotate(-6deg); }
}

/* In a short window, the main button comes before the hints so that it stays in view. */

@media (max-height: 44rem) {
  .panel { gap: 0.6rem; padding-bottom: 0.5rem; }
  .signs { order: 1; padding-top: 0.3rem; border: 0; }
  .tally div { padding-block: 0.1rem; }
  .small-print { line-height: 1.25; }
}

/* On a phone or an upright tablet, the words go above and below the floor. */

@media (max-width: 44rem), (max-aspect-ratio: 1) {
  main {
    --stage: min(100vw, 72dvh);
    grid-template: "header" auto "stage" auto "panel" 1fr / minmax(0, 46rem);
  }

  main > header { padding: 1rem 1rem 0; border: 0; }
  h1 { font-size: 1.5rem; }
  .stage { position: static; justify-self: center; max-width: 100%; height: auto; aspect-ratio: 1; }
  .panel { padding: 0 1rem 1.5rem; }
  .caption { font-size: 1.6px; }
  .tools { order: -1; }
  .tools button { flex-direction: row; height: 3rem; }
  .lede { font-size: 1.05rem; }
  .advice, .onward { order: 1; }
  .signs { order: 2; }
}
