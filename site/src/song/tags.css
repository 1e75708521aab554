/* A guess is dashed and italic, and a written clue is solid. */
.tag {
  --words: clamp(0.68rem, min(var(--cell-height) * 0.13, var(--cell-width) * 0.14), 0.9rem);
  display: flex;
  align-items: center;
  justify-content: center;
  width: auto;
  min-height: 1.4rem;
  border: 1px dashed #8fa8d6;
  background: #182658;
  color: var(--frost);
  font-size: var(--words);
  font-style: italic;
  line-height: 1.1;
  white-space: nowrap;
}

.tag:disabled {
  border-style: solid;
  font-style: normal;
  opacity: 1;
}

.tag:enabled:hover { border-color: var(--gold); }
.tag :global(svg) { width: 1em; height: 1em; }

b {
  color: var(--tint, inherit);
  font-weight: 600;
}

.slate {
  gap: 0.3em;
  min-width: 80%;
  padding: 0.15em 0.3em;
  border-radius: 0.45rem;
  font-size: min(var(--words), var(--clue-width) * 0.56 / var(--columns));
}

.slate[aria-current] {
  border-color: transparent;
  box-shadow: 0 0 0 2px var(--gold);
}

.step {
  position: absolute;
  z-index: 2;
  top: -0.8rem;
  left: 50%;
  translate: -50%;
  gap: 0.15em;
  min-width: 2.4rem;
  padding: 0 0.4em;
  border-radius: 1rem;
  color: var(--snow);
  transition: scale 0.15s, background-color 0.15s;
}

.step.whistled {
  scale: 1.18;
  border-color: transparent;
  background: var(--gold);
  box-shadow: 0 0 1rem var(--gold);
  color: var(--ink);
}
