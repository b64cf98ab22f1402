/* The row of tickets. */
.queue {
  display: flex;
  gap: 0.5rem;
  margin-block-end: 0.6rem;
  padding: 0.25rem 0.15rem;
  overflow-x: auto;
  border: 0;
  background: none;
  box-shadow: none;
}

.queue [role="tab"] {
  position: relative;
  display: grid;
  flex: 1 0 9.5rem;
  justify-items: center;
  gap: 0.1rem;
  height: auto;
  padding: 0.4rem 0.5rem 0.25rem;
  border: 1px solid #ffffff1f;
  border-radius: 6px;
  background: var(--wall);
  box-shadow: none;
  color: var(--moonlight);
  font-size: 0.95rem;
}

.queue [role="tab"]:hover { background: #473760; }
.queue [role="tab"][aria-selected="true"] { background: var(--paper); color: var(--ink); }
.ticket-number { position: absolute; inset: 0.25rem auto auto 0.6rem; font-size: 1.2rem; opacity: 0.75; }
.ticket-marks { position: absolute; inset: 0.45rem 0.3rem auto auto; display: grid; gap: 0.2rem; color: var(--brass); }
[aria-selected="true"] .ticket-marks { color: var(--wax); }

@media (max-width: 74rem) {
  .queue { flex-wrap: wrap; }
  .queue [role="tab"] { --cameo: 1.9rem; flex: 1 1 6rem; align-content: start; font-size: 0.85rem; line-height: 1.2; white-space: normal; }
}

@media (max-width: 50rem) {
  .queue { display: grid; grid-template-columns: repeat(4, minmax(0, 1fr)); gap: 0.3rem; }
  .queue [role="tab"] { --cameo: 1.6rem; padding-inline: 0.15rem; font-size: 0.75rem; }
  .ticket-number { inset-inline-start: 0.3rem; font-size: 0.9rem; }
  .ticket-marks { inset: 0.2rem 0.15rem auto auto; gap: 0; }
  .ticket-marks svg { width: 0.8rem; height: 0.8rem; }
}

/* Here a ticket's number and marks don't fit beside its portraits, so they go above them. */
@media (max-width: 23rem) {
  .queue [role="tab"] { padding-block-start: 1.4rem; }
  .ticket-marks { grid-auto-flow: column; inset-block-start: 0.35rem; }
}

/* A phone with large type. */
@media (width < 20rem) {
  .queue { grid-template-columns: repeat(3, minmax(0, 1fr)); }
}
