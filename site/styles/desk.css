/* The desk. Each part ends with its rules for narrow screens. Under 20rem, that's a phone with large
   type. */
.floor { display: grid; grid-template-columns: minmax(0, 1fr) 19.5rem; gap: 1rem; align-items: start; }

.desk {
  display: grid;
  grid-template-columns: repeat(2, minmax(0, 1fr));
  margin: 0;
  padding: 0;
  overflow: hidden;
  border-radius: 10px;
  background: var(--baize);
}

.half { display: grid; grid-row: span 4; grid-template-columns: minmax(0, 1fr); grid-template-rows: subgrid; }
.half > .paper { margin: 0.6rem 0.35rem 0 0.7rem; }
.half > .papers { margin-block-end: 0.7rem; }
.half-animal > .paper { margin-inline: 0.35rem 0.7rem; }

@media (max-width: 68rem) {
  .floor { grid-template-columns: minmax(0, 1fr); }
}

@media (max-width: 50rem) {
  .desk { grid-template-columns: minmax(0, 1fr); }
  .half > .paper { margin-inline: 0.4rem; padding-inline: 0.6rem; }
}

/* The stage. */
.stage {
  position: relative;
  display: flex;
  flex-direction: row-reverse;
  align-items: end;
  min-height: 14.5rem;
  overflow: hidden;
  background: var(--wall);
}

.half-animal .stage { flex-direction: row; }
.stage .portrait { position: relative; flex: none; width: min(11.8rem, 42%); margin-block-end: -2px; }

.wall { position: absolute; inset: 0; width: 100%; height: 100%; }
.half-animal .wall { scale: -1 1; }
.wall .window { fill: #d9b8a4; }
.wall .hills { fill: #b0909e; }
.wall .stars { stroke: #fff8e6; stroke-width: 4; stroke-linecap: round; }
.wall .bars { fill: none; stroke: #5a4160; stroke-width: 6; }
.wall .shelf { stroke: #241a33; stroke-width: 6; }
.wall .ledger-0 { fill: #4b3352; }
.wall .ledger-1 { fill: #3b3f5c; }
.wall .ledger-2 { fill: #54434f; }
.wall .glow { fill: #ffd27a; opacity: 0.16; }
.wall .flame { fill: #ffcf62; }

@media (max-width: 50rem) {
  .stage { min-height: 12rem; }
}

@media (width < 20rem) {
  .stage .portrait { width: 36%; }
}

/* The counter, with its nameplate. */
.counter {
  padding: 0.3rem 0.7rem;
  border-block-start: 4px solid #97643c;
  background: linear-gradient(#6f4429, #56331f);
  box-shadow: 0 3px 6px #0006;
  font-size: 1rem;
  text-align: end;
}

.half-animal .counter { text-align: start; }

.counter span {
  display: inline-block;
  padding: 0 0.8rem;
  border-radius: 3px;
  background: linear-gradient(#f0d489, #cfa54c);
  color: var(--ink);
}

/* What's said, at the desk and in a challenge. */
.speech { position: relative; flex: 1; align-self: center; padding: 0.4rem 0.7rem; }

.bubble {
  position: relative;
  padding: 0.6rem 0.8rem;
  border-radius: 14px;
  background: #fffaf0;
  box-shadow: 0 3px 10px #0007;
  color: var(--ink);
  font-size: 1.02rem;
  line-height: 1.35;
  animation: appear 0.25s ease-out;
}

.speech .bubble::after {
  content: "";
  position: absolute;
  inset: calc(50% - 7px) -6px auto auto;
  width: 14px;
  height: 14px;
  background: inherit;
  rotate: 45deg;
}

.half-animal .speech .bubble::after { inset-inline: -6px auto; }

/* What the clerk sees isn't speech, so it has no tail. */
.bubble.seen { border: 1px solid var(--brass); border-radius: 4px; background: var(--night); color: var(--moonlight); font-style: italic; }
.speech .bubble.seen::after { content: none; }

@keyframes appear { from { opacity: 0; translate: 0 6px; } }

@media (max-width: 50rem) {
  .bubble { font-size: 0.95rem; }
}

@media (width < 20rem) {
  .speech { padding-inline: 0.4rem; }
  .bubble { padding-inline: 0.6rem; }
}

/* The interview. */
.interview { padding-block: 0.3rem; }
.question { display: flex; align-items: center; gap: 0.6rem; min-height: 2.35rem; }
.question + .question { border-block-start: 1px dotted var(--rule); }

.question button { height: auto; min-height: 1.85rem; padding: 0 0.55rem; box-shadow: none; font-size: 0.92rem; }
.ask { flex: none; justify-content: start; width: 8.7rem; border: 1px solid transparent; background: #4a3865; color: #fff7e4; }
.ask:hover { background: #604a82; }
.asked .ask { border: 1px solid var(--rule); background: none; color: var(--faded-ink); }
.note { flex: 1; color: var(--handwriting); font-style: italic; line-height: 1.15; }
.note.secret { color: var(--wax); font-weight: 700; }
.whose { border: 1px solid var(--wax); background: none; color: var(--wax); }
.whose:hover { background: var(--wax); color: white; }

@media (max-width: 50rem) {
  .question { gap: 0.45rem; min-height: 2.7rem; }
  .question button { min-height: 2.25rem; }
  .ask { width: 7.1rem; }
  .ask svg { display: none; }
}

@media (width < 20rem) {
  .question { flex-wrap: wrap; justify-content: space-between; gap: 0.2rem; padding-block: 0.2rem; }
  .question .note { flex-basis: 100%; order: 1; }
}

/* The papers. */
.papers dl {
  display: grid;
  grid-template-columns: auto minmax(0, 1fr);
  gap: 0.3rem 0.6rem;
  align-items: baseline;
  margin-block-start: 0.3rem;
  font-size: 0.92rem;
}

.papers dt { color: var(--faded-ink); font-size: inherit; font-style: italic; }
.papers .named { --cameo: 1.3rem; flex-direction: row-reverse; margin-block-end: 0.15rem; }

@media (width < 20rem) {
  .papers dl { grid-template-columns: minmax(0, 1fr); row-gap: 0.1rem; }
}
