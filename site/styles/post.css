.report { display: grid; justify-items: center; gap: 1.1rem; padding-block: 0.8rem 1.8rem; }
.report h2 { font-size: clamp(1.5rem, 4vw, 2.2rem); font-style: italic; font-weight: 400; text-align: center; outline: none; }

.seals { display: flex; flex-wrap: wrap; justify-content: center; gap: 0.8rem 2.5rem; padding: 0; list-style: none; }
.seals li { display: flex; align-items: center; gap: 0.8rem; width: min(19.5rem, 100vw - 2rem); margin: 0; }
.seals h3 { font-size: 1.1rem; }
.seals small { color: #b9aac4; font-style: italic; font-weight: 400; }
.seals .earned h3, .seals .earned small { color: var(--brass); }

.revised { font-style: italic; text-align: center; }

.missed, .kindest { border: 0; text-align: center; }
:is(.missed, .kindest) summary { justify-content: center; gap: 0.5rem; width: fit-content; margin-inline: auto; color: var(--brass); cursor: pointer; }
.missed ul { display: grid; gap: 0.3rem; padding: 0.3rem 0 0; list-style: none; }
.kindest .paper { text-align: start; }
.kindest ul { margin-block: 0.2rem 0.5rem; padding: 0; list-style: none; }
.kindest li { margin: 0; }
.kindest em { color: var(--wax); }

.wax {
  display: grid;
  flex: none;
  place-items: center;
  width: 3.6rem;
  height: 3.6rem;
  border: 2px dashed #6f6082;
  border-radius: 48% 52% 45% 55% / 54% 46% 54% 46%;
  color: #8d7ea0;
}

.wax svg { width: 1.6rem; height: 1.6rem; }

.earned .wax {
  border: 0;
  background: radial-gradient(circle, #b8323f 52%, #7d1c2b 56%, #c23c49 64%, #96232f);
  box-shadow: 0 3px 8px #0008;
  color: #ffdfa8;
  animation: thump 0.35s ease-in;
}

.letters { display: flex; flex-wrap: wrap; justify-content: center; align-items: start; gap: 1.4rem; }

.letter { flex: 0 1 24.5rem; padding: 0.9rem 1.3rem 1.1rem; line-height: 1.4; rotate: -0.5deg; animation: appear 0.6s ease-out; }
.letter:nth-child(even) { background: #f3ebe0; rotate: 0.6deg; }
.letter p { margin-block-start: 0.55rem; }
.letter header { display: flex; justify-content: center; gap: 0.5rem; }
.letter figure { margin: 0; }
.letter .portrait { width: min(7.5rem, 37.5vw - 0.5rem); }
.letter figcaption { display: flex; justify-content: center; gap: 0.1rem; margin-block-start: 0.45rem; }
.letter .heart { color: #a8946c; }
.letter .heart.full { color: var(--wax); }
.letter .heart.full svg { fill: currentColor; }
.signature { font-style: italic; text-align: end; }
.postscript { padding-block-start: 0.5rem; border-block-start: 1px dashed var(--rule); color: var(--handwriting); }

.onward { justify-content: center; padding-block: 2rem; }
