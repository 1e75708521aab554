/* The cells share whatever room the window has, within limits that keep them easy to press. */
.grid {
  /* The height that the grid has to leave for everything else. */
  --around-grid: 12.5rem;
  --cell-height: clamp(5.25rem, (100dvh - var(--around-grid)) / var(--rows), 10.5rem);
  --cell-width: min(var(--cell-height) * 1.25, (100cqw - var(--clue-width) - var(--echo-width)) / var(--columns));
  --clue-width: 7rem;
  --echo-width: 3.5rem;
  width: fit-content;
  margin-inline: auto;
  user-select: none;
}

.birds,
.ledge,
.echoes {
  display: grid;
  grid-template-columns: var(--clue-width) repeat(var(--columns), var(--cell-width)) var(--echo-width);
}

.birds > :global(:first-child),
.echoes > :first-child {
  grid-column: 2;
}

.ledge {
  position: relative;
  height: var(--cell-height);
}

/* This is the snow that the icicles hang from. */
.ledge::before {
  content: "";
  position: absolute;
  z-index: 1;
  inset: -0.2rem var(--echo-width) auto 0.2rem;
  height: 0.7rem;
  border-radius: 1rem 1.4rem 0.5rem 0.6rem / 0.8rem 0.8rem 0.4rem 0.4rem;
  background: linear-gradient(#fff 35%, #b4cdf2);
  box-shadow: 0 2px 6px rgb(4 10 40 / 0.45);
  pointer-events: none;
}

.chord {
  display: grid;
  align-content: start;
  justify-items: center;
  padding-top: 0.3rem;
}

.echo {
  display: grid;
  place-content: center;
  place-self: center;
  width: min(var(--echo-width), 2.4rem);
  height: min(var(--echo-width), 2.4rem);
  min-height: 0;
  padding: 0;
  border: 1px solid var(--glass-edge);
  border-radius: 50%;
  background: rgb(12 22 58 / 0.55);
  color: var(--snow);
}

.echo:disabled { opacity: 0.35; }
.echo:enabled:hover { border-color: var(--gold); color: var(--gold); }

.cell {
  position: relative;
  min-height: 0;
}

.icicle {
  position: absolute;
  inset: 0.35rem 0.15rem 0.7rem;
  display: block;
  width: auto;
  padding: 0;
  border-radius: 0 0 1rem 1rem;
  transition: background-color 0.15s;
}

@media (hover: hover) {
  .icicle:hover { background: var(--glass); }
}

.icicle:focus-visible {
  outline: 3px solid var(--gold);
  outline-offset: -3px;
}

.icicle[aria-current] {
  background: linear-gradient(rgb(255 217 138 / 0.04), rgb(255 217 138 / 0.16));
  box-shadow: inset 0 0 0 2px var(--gold);
}

/* Each penciled note keeps its own rung, with the highest at the top. */
.ladder {
  position: absolute;
  inset: 14% auto 0.2rem min(50% + var(--cell-height) * 0.3, 100% - 1.2rem);
  display: grid;
  grid-template-rows: repeat(5, minmax(0, 1fr));
  align-items: center;
  font-size: clamp(0.68rem, var(--cell-height) * 0.14, 1.05rem);
  font-style: italic;
  font-weight: 600;
  line-height: 1;
}

.ladder span {
  grid-area: calc(5 - var(--rank)) / 1;
  color: var(--tint);
  text-shadow: 0 0 3px var(--night), 0 0 3px var(--night);
}

.doubled::after {
  content: "×2";
  position: absolute;
  inset: auto auto 0.3rem 0.3rem;
  padding: 0 0.3rem;
  border-radius: 1rem;
  background: var(--alarm);
  color: var(--ink);
  font-size: 0.7rem;
  font-weight: 700;
}

@media (forced-colors: active) {
  .icicle[aria-current] { outline-color: Highlight; box-shadow: inset 0 0 0 3px Highlight; }
  .ladder span { color: CanvasText; text-shadow: none; }
}
