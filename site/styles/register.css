.decisions { display: grid; grid-template-columns: repeat(auto-fit, minmax(17rem, 1fr)); gap: 0.6rem; align-items: start; }
.decisions .paper:focus { outline: none; }

.next { grid-column: 1 / -1; }
.next button { width: 100%; }

.pairing { --cameo: 2.1rem; padding-block: 0.55rem; animation: appear 0.3s ease-out; }
.pairing.new { background: #f9e4dc; }
.pairing header { display: flex; align-items: center; gap: 0.6rem; line-height: 1.15; }
.pairing h2 { font-size: 1.05rem; line-height: inherit; }
.pairing footer { display: flex; align-items: center; justify-content: center; min-height: 2rem; }
.pairing footer button { width: 100%; height: 2rem; min-height: 0; }

.outlook { margin-block: 0.35rem; padding: 0; font-size: 0.9rem; line-height: 1.3; list-style: none; }
.outlook li { display: flex; align-items: center; gap: 0.35rem; margin: 0; }
.outlook svg { flex: none; }
.outlook .good { color: var(--moss); }
.outlook .bad { color: var(--wax); }
.outlook .unknown, .obstacle, .blank { color: var(--faded-ink); font-style: italic; }
.obstacle { font-size: 0.88rem; line-height: 1.2; text-align: center; }

.stamp {
  padding: 0 0.7rem;
  border: 4px double var(--wax);
  border-radius: 4px;
  color: var(--wax);
  font-weight: 700;
  letter-spacing: 0.18em;
  line-height: 1.35;
  text-transform: uppercase;
  rotate: -3deg;
  animation: thump 0.22s ease-in;
}

@keyframes thump { from { opacity: 0; scale: 2.2; } }

.book { border-inline-start: 7px solid var(--wax); }
.book header { display: flex; flex-wrap: wrap; align-items: center; justify-content: space-between; gap: 0 0.4rem; margin-block-end: 0.2rem; }
.book .take-back { height: 1.8rem; min-height: 0; padding-inline: 0.45rem; background: var(--paper-dark); font-size: 0.85rem; }
.book ol { padding: 0; list-style: none; }
.book li { display: flex; align-items: center; justify-content: space-between; min-height: 1.6rem; margin: 0; border-block-end: 1px solid var(--rule); }
.book .entry { color: #23408a; font-style: italic; }
.book .forecast { margin-block-start: 0.4rem; font-size: 0.95rem; }
.book .close { width: 100%; margin-block-start: 0.6rem; }
.book .close:not(.primary) { background: var(--paper-dark); }
.book .link { font-size: 0.85rem; }

.ticket-marks { position: absolute; inset: 0.45rem 0.5rem auto auto; display: grid; gap: 0.2rem; color: var(--brass); }
[aria-selected="true"] .ticket-marks { color: var(--wax); }
