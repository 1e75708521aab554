/* The cells share whatever room the window has, within limits that keep them easy to press. */
.grid {
  --cell-height: clamp(4.5rem, (100dvh - var(--around-grid)) / var(--rows), 10.5rem);
  --cell-width: min(var(--cell-height) * 1.25, (100cqw - var(--clue-width) - var(--echo-width)) / var(--columns));
  --clue-width: 6.5rem;
  --echo-width: 3.5rem;
  width: fit-content;
  margin-inline: auto;
  user-select: none;
}

.ledge {
  position: relative;
  display: grid;
  grid-template-columns: repeat(var(--columns), var(--cell-width));
  height: var(--cell-height);
}

/* This is the snow that the icicles hang from. */
.ledge::before {
  content: "";
  position: absolute;
  z-index: 1;
  inset: -0.2rem 0 auto;
  height: 0.7rem;
  border-radius: 1rem 1.4rem 0.5rem 0.6rem / 0.8rem 0.8rem 0.4rem 0.4rem;
  background: linear-gradient(#fff 35%, #b4cdf2);
  box-shadow: 0 2px 6px rgb(4 10 40 / 0.45);
  pointer-events: none;
}

.cell {
  position: relative;
  min-height: 0;
}

.icicle {
  position: absolute;
  inset: 0.3rem 0.15rem 0.6rem;
  display: block;
  width: auto;
  padding: 0;
  border-radius: 0 0 1rem 1rem;
  transition: background-color 0.15s;
}

@media (hover: hover) {
  .icicle:hover { background: var(--glass); }
}

.icicle[aria-current] {
  background: linear-gradient(rgb(255 217 138 / 0.04), rgb(255 217 138 / 0.16));
  box-shadow: inset 0 0 0 2px var(--gold);
}

.doubled::after {
  content: "×2";
  position: absolute;
  inset: auto auto 0.3rem 0.3rem;
  padding: 0 0.3rem;
  border-radius: 1rem;
  background: var(--alarm);
  color: var(--ink);
  font-size: 0.7rem;
  font-weight: 700;
}

@media (max-width: 52rem) {
  .grid {
    --clue-width: 4.5rem;
    --echo-width: 2.1rem;
  }
}
