/* The frame of the page, and the paper that everything is written on. */
html, body { background: var(--night); }
h1, h2, h3, p, dl, dd, ul, ol { margin: 0; }
h1, h2, h3 { letter-spacing: 0; }

.office {
  max-width: 86rem;
  margin-inline: auto;
  padding: 0 1rem calc(var(--warning-height) + 0.25rem);
  background: none;
  color: var(--moonlight);
}

.masthead {
  display: flex;
  flex-wrap: wrap;
  align-items: center;
  gap: 0.25rem 1rem;
  padding-block: 0.6rem;
}

.masthead nav { display: flex; flex-wrap: wrap; gap: 0.4rem; }
.masthead h1 { margin-inline-end: auto; color: var(--brass); font-size: 1.45rem; }

/* These buttons stand on the dark wall, and not on paper. */
:is(.masthead, .onward, .next) button:not(.primary) { background: var(--wall); color: var(--moonlight); }
:is(.masthead, .onward, .next) button:not(.primary):hover { background: #4d3c68; }

/* A phone has no room for margins, or for icons on these buttons. */
@media (max-width: 26rem) {
  .office { padding-inline: 0.4rem; }
  .masthead nav svg { display: none; }
  .masthead nav button { padding-inline: 0.4rem; font-size: 0.9rem; }
}

/* The warning of unsaved moves lies along the foot of the window. The page and the dialogs always
   leave room for it, so that nothing moves as it comes and goes. Presses go through it. */
html { --warning-height: 1.6rem; scroll-padding-block-end: var(--warning-height); }

.unsaved {
  inset: auto 0 0;
  width: auto;
  margin: 0;
  padding: 0;
  border: 0;
  border-block-start: 1px solid var(--brass);
  background: var(--wax);
  color: white;
  font-size: 0.9rem;
  font-weight: 700;
  line-height: calc(var(--warning-height) - 1px);
  text-align: center;
  pointer-events: none;
}

.paper {
  padding: 0.7rem 0.9rem;
  border-radius: 3px;
  background: var(--paper);
  color: var(--ink);
  box-shadow: 0 2px 6px #0006, inset 0 0 2rem #b9934022;
}

.paper h3, .eyebrow {
  color: var(--wax);
  font-size: 0.78rem;
  font-weight: 700;
  letter-spacing: 0.1em;
  text-transform: uppercase;
}

.named { display: inline-flex; align-items: center; gap: 0.4rem; }
.cameos { display: inline-flex; }
.cameos .cameo + .cameo { margin-inline-start: -0.3rem; background: #bccbb4; }

.habits { display: flex; flex-wrap: wrap; gap: 0.2rem; }
.habit { padding: 0 0.35rem; border-radius: 3px; background: var(--paper-dark); white-space: nowrap; }

@media (prefers-reduced-motion: reduce) {
  *, ::before, ::after { animation: none !important; }
}
