/* Only the circles scroll, so that the day's forecast and "Take back" stay in sight. */
.scales { display: flex; flex-direction: column; gap: 0.5rem; width: min(62rem, 100vw - 1rem); max-width: none; overflow: hidden; }
.scales > *, .scales li { margin: 0; }
.scales header { display: flex; flex-wrap: wrap; align-items: baseline; justify-content: space-between; gap: 0 1rem; }
.scales footer { justify-content: space-between; }
.scales footer:focus { outline: none; }
.scales ul { padding: 0; list-style: none; }

.circles { display: flex; flex-wrap: wrap; justify-content: space-between; gap: 0.5rem; min-height: 0; overflow-y: auto; }
.circles .hint { color: var(--faded-ink); font-size: 0.9rem; font-style: italic; }
.legend { display: flex; flex-wrap: wrap; gap: 0 0.6rem; font-size: 0.85rem; }
.legend li { display: flex; align-items: center; gap: 0.25rem; }
.legend svg { width: 22px; height: 12px; }

.circle {
  display: grid;
  grid-template-columns: 21rem minmax(0, 1fr);
  gap: 0.4rem 1rem;
  align-items: center;
  width: 100%;
  padding: 0.5rem 0.7rem;
  border: 1px solid var(--rule);
  border-radius: 6px;
  background: #fffaf0;
}

.circle > header { grid-column: 1 / -1; }

/* The drawing. */
.ring { --cameo: 2.9rem; --gap: 2.6rem; position: relative; display: grid; grid-template-columns: repeat(2, minmax(0, 1fr)); grid-auto-rows: 1fr; column-gap: var(--gap); }
.ring .threads { position: absolute; inset: 0; width: calc(var(--gap) + var(--cameo)); height: 100%; margin-inline: auto; overflow: visible; }
.threads path { fill: none; vector-effect: non-scaling-stroke; }
.threads .on-paper { stroke: var(--ink); stroke-width: 2; }
.threads .uncovered { stroke: var(--wax); stroke-width: 2.5; stroke-dasharray: 5 3; }
.threads .registered { stroke: var(--brass); stroke-width: 12; }

/* A browser that forces the background leaves a drawing's colors alone. */
@media (forced-colors: active) {
  .threads .on-paper { stroke: CanvasText; }
  .threads .uncovered { stroke: LinkText; }
  .threads .registered { stroke: Highlight; }
  .threads .registered + path { stroke: HighlightText; }
}

.seat { position: relative; display: flex; flex-direction: row-reverse; grid-column: 1; align-items: center; gap: 0.4rem; line-height: 1.15; text-align: end; }
.seat.right { flex-direction: row; grid-column: 2; text-align: start; }
.ring:has(.seat ~ .seat ~ .seat) .seat { min-height: calc(var(--cameo) + 2.2rem); }
.seat .cameo { border: 3px solid var(--brass); }
.seat.alone .cameo { border: 2px dotted var(--faded-ink); background: #dcdfe6; }
.seat small { display: block; color: var(--faded-ink); font-size: 0.85rem; }
.seat.alone small { color: var(--handwriting); font-weight: 700; }
.figure-of-hearts { white-space: nowrap; }

/* The pairings, and the buttons that change the register. */
.presets { display: flex; flex-wrap: wrap; justify-content: center; gap: 0.4rem; margin-block: 0.2rem; }
.presets button, .choose { padding-inline: 0.6rem; background: #4a3865; color: #fff7e4; font-size: 0.92rem; }
:is(.presets button, .choose):hover { background: #604a82; }

.options { display: grid; grid-template-columns: repeat(auto-fill, minmax(min(16.5rem, 100%), 1fr)); gap: 0.4rem; }

.option {
  display: grid;
  grid-template-columns: minmax(0, 1fr) 6.6rem;
  grid-template-rows: repeat(3, auto) minmax(1.5rem, auto);
  gap: 0 0.4rem;
  align-content: start;
  align-items: center;
  padding: 0.35rem 0.5rem;
  overflow-x: clip; /* A stamp that's on its way down mustn't widen the Scales. */
  border-radius: 4px;
  background: var(--paper);
  line-height: 1.3;
}

.option.new { background: var(--new-bond); }
.option p { grid-column: 1; }
.option .kind { color: var(--faded-ink); font-size: 0.85rem; font-style: italic; }
.share .figure-of-hearts::after { content: " \2665\FE0E" / ""; color: var(--wax); }
.option .cost { grid-area: 4 / 1 / auto / -1; color: var(--wax); font-size: 0.85rem; }
.option .link { grid-area: 4 / 2; justify-self: center; min-height: 1.5rem; font-size: 0.85rem; }
.option :is(.choose, .stamp) { grid-area: 1 / 2 / span 3; }
.option .stamp { padding: 0; font-size: 0.72rem; letter-spacing: 0.06em; text-align: center; }

@media (max-width: 44rem) {
  .scales { padding: 0.7rem 0.5rem; }
  .circle { grid-template-columns: minmax(0, 1fr); padding-inline: 0.35rem; }
  .ring { --cameo: 2.5rem; --gap: 1.9rem; font-size: 0.95rem; }
}

/* On a phone with large type, the pictures and the margins give way to the names. */
@media (width < 20rem) {
  .scales { width: calc(100vw - 0.5rem); padding-inline: 0.3rem; }
  .scales footer button { padding-inline: 0.4rem; font-size: 0.9rem; }
  .circle { padding-inline: 0.25rem; }
  .ring { --cameo: 1.8rem; --gap: 1.3rem; }
  .seat { gap: 0.2rem; }
}
