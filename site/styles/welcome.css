.welcome { display: grid; justify-items: center; align-content: center; min-height: calc(100dvh - 2rem); padding-block-start: 1rem; }
.welcome h1 { color: var(--brass); font-size: clamp(1.9rem, 5.5vw, 3.6rem); line-height: 1.1; text-align: center; }
.apology { margin-block-start: 1rem; color: var(--wax); font-weight: 700; text-align: center; }

.parade {
  display: flex;
  align-items: end;
  justify-content: center;
  width: min(62rem, 100%);
  margin-block-start: 1rem;
  padding: 2rem 4% 0;
  overflow: hidden;
  border-block-end: 14px solid #6f4429;
  border-radius: 8rem 8rem 4px 4px;
  background: linear-gradient(#5a4160, #b0909e 55%, #d9b8a4);
}

.parade .portrait { flex: 1; min-width: 0; margin-block-end: -2px; }

.memo { display: grid; gap: 0.7rem; max-width: 42rem; margin-block-start: 1.2rem; padding: 1.2rem 1.6rem; font-size: 1.08rem; line-height: 1.4; }
.memo ol { padding-inline-start: 1.4rem; }
.memo button { justify-self: center; height: 2.7rem; padding-inline: 2rem; font-size: 1.15rem; }

@media (max-width: 44rem) {
  .parade .portrait:nth-child(n + 5) { display: none; }
  .parade { border-radius: 3rem 3rem 4px 4px; padding-block-start: 1rem; }
  .memo { padding-inline: 1rem; font-size: 1rem; }
}
