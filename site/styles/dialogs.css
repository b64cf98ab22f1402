dialog {
  inset-block-end: var(--warning-height);
  max-height: calc(100% - var(--warning-height) - 1rem);
  background: var(--paper);
  color: var(--ink);
}

:is(dialog footer, .confirm-buttons) button:not(.primary) { background: var(--paper-dark); }
dialog::backdrop { background: #120c1acc; }
dialog h2 { font-size: 1.3rem; }
dialog h2:focus, .reason:focus { outline: none; }
:root:has(:modal) { overflow: hidden; }

.challenge { width: min(44rem, 100vw - 1rem); max-width: none; }
.challenge > * + * { margin-block-start: 0.6rem; }
.challenge h2 em { color: var(--handwriting); }
.challenge ul { display: grid; gap: 0.25rem; padding: 0; list-style: none; }
.challenge li { margin: 0; }
dialog footer { display: flex; flex-wrap: wrap; justify-content: end; gap: 0.5rem; }

.handbook { width: min(42rem, 100vw - 1rem); max-width: none; line-height: 1.35; }
.handbook section > * + * { margin-block-start: 0.4rem; }
.handbook section { margin-block: 0.7rem; }
.handbook ul { padding-inline-start: 1.2rem; }
.handbook .tempers { padding: 0.5rem 0.8rem; border-radius: 4px; background: var(--paper-dark); list-style: none; }
.tempers b { text-transform: capitalize; }

.casebook { --cameo: 1.6rem; --row-background: var(--paper); width: min(74rem, 100vw - 1rem); max-width: none; margin-block-start: 0.5rem; }
.casebook > header { display: flex; flex-wrap: wrap; align-items: center; justify-content: space-between; gap: 0.5rem; margin-block-end: 0.5rem; }
.casebook td { padding-block: 0.25rem; border-color: var(--rule); font-size: 0.95rem; line-height: 1.15; }
.casebook :is(.own, .past) { white-space: normal; }
.casebook .named { vertical-align: middle; }

/* Seven columns only just fit a tablet. On anything narrower, the rows become cards. */
@media (48rem < width < 64rem) {
  .casebook :is(th, td) { min-width: 0; padding-inline: 0.4rem; }
}

.suspect {
  --cameo: 2.2rem;
  display: grid;
  grid-template-columns: auto 9.5rem minmax(0, 1fr);
  align-items: center;
  gap: 0.1rem 0.6rem;
  padding: 0.25rem 0.5rem;
  font-size: 0.95rem;
}

.suspect small { color: var(--faded-ink); font-style: italic; }
.suspects button { display: block; width: 100%; border: 1px solid var(--rule); border-radius: 6px; background: #fffaf0; text-align: start; }
.suspects button:hover { border-color: var(--wax); }
.suspects [aria-pressed="true"] { border-color: var(--wax); background: #fbe0d6; box-shadow: 0 0 0 1px var(--wax); }

.spoken { display: flex; align-items: center; gap: 0.8rem; }
.spoken-animal { flex-direction: row-reverse; }
.spoken .portrait { flex: none; width: 6rem; }
.spoken .bubble { box-shadow: 0 1px 4px #0004; }
.reason { text-align: center; }
.reason button { height: auto; padding-block: 0.2rem; white-space: normal; }
.reason .spoken { text-align: start; }

@media (max-width: 44rem) {
  .suspect { grid-template-columns: auto minmax(0, 1fr); font-size: 0.88rem; }
  .suspect .cameo { grid-row: span 2; }
  .spoken .portrait { width: 4.5rem; }
}

/* A phone with large type. */
@media (width < 20rem) {
  dialog { padding-inline: 0.75rem; }
  .spoken .portrait { width: 3.2rem; }
}
