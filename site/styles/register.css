.decisions { display: grid; grid-template-columns: repeat(auto-fit, minmax(min(17rem, 100%), 1fr)); gap: 0.6rem; align-items: start; }
.decisions .paper:focus { outline: none; }

.next { grid-column: 1 / -1; }
.next button { width: 100%; }

.pairing { --cameo: 2.1rem; padding-block: 0.55rem; animation: appear 0.3s ease-out; }
.pairing.new { background: var(--new-bond); }
.pairing header { display: flex; align-items: center; gap: 0.6rem; line-height: 1.15; }
.pairing h2 { font-size: 1.05rem; line-height: inherit; }
.pairing footer { display: grid; place-items: center; min-height: 2rem; }
/* This is never seen, and only takes up room: see `longest_obstacle` in pairings.stet. */
.pairing footer::before { content: attr(data-longest); visibility: hidden; }
.pairing footer::before, .pairing footer > * { grid-area: 1 / 1; }
.pairing footer button { width: 100%; height: 2rem; min-height: 0; }

.outlook { margin-block: 0.35rem; padding: 0; font-size: 0.9rem; line-height: 1.3; list-style: none; }
.outlook li { display: flex; align-items: center; gap: 0.35rem; margin: 0; }
.outlook svg { flex: none; }
.outlook .good { color: var(--moss); }
.outlook .bad { color: var(--wax); }
.outlook .unknown, .obstacle, .blank { color: var(--faded-ink); font-style: italic; }
.obstacle, .pairing footer::before { font-size: 0.88rem; font-style: italic; line-height: 1.2; text-align: center; }

.stamp {
  padding: 0 0.7rem;
  border: 4px double var(--wax);
  border-radius: 4px;
  color: var(--wax);
  font-weight: 700;
  letter-spacing: 0.18em;
  line-height: 1.35;
  text-transform: uppercase;
  rotate: -3deg;
  animation: thump 0.22s ease-in;
}

@keyframes thump { from { opacity: 0; scale: 2.2; } }

/* A stamp that's on its way down mustn't widen the page. */
.pairing { overflow-x: clip; }

/* The book keeps its height whatever is in it, so that the page doesn't move under "Take back". */
.book { container-type: inline-size; border-inline-start: 7px solid var(--wax); }
.book h3 { font-variant-numeric: tabular-nums; }
.book header { display: flex; flex-wrap: wrap; align-items: center; justify-content: space-between; gap: 0 0.4rem; margin-block-end: 0.2rem; }
.book .take-back { height: 1.8rem; min-height: 0; padding-inline: 0.45rem; background: var(--paper-dark); font-size: 0.85rem; }
.book :is(ol, .blank) { --row: 1.6rem; line-height: 1.1; }
.book .blank { display: flex; align-items: center; height: var(--row); margin-block-end: calc(-1 * var(--row)); }

.book ol {
  min-height: calc(var(--tickets) * var(--row));
  padding: 0;
  background: linear-gradient(to top, var(--rule) 1px, transparent 1px) 0 0 / 100% var(--row);
  list-style: none;
}

.book li { display: flex; align-items: center; justify-content: space-between; gap: 0.3rem; min-height: var(--row); margin: 0; }
@media (forced-colors: active) { .book li { border-block-end: 1px solid; } }
.book .entry { color: var(--handwriting); font-style: italic; }
.book .forecast { margin-block-start: 0.4rem; font-size: 0.95rem; }
.book .close { width: 100%; margin-block-start: 0.6rem; }
.book .close:not(.primary) { background: var(--paper-dark); }
.book .link { flex: none; font-size: 0.85rem; }

/* Here a line or the forecast may have to wrap, so each has room to. */
@container (width < 16.5rem) {
  .book :is(ol, .blank) { --row: 2.4rem; }
  .book .forecast b { display: block; }
}
