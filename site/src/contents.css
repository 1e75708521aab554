.contents { width: min(50rem, 100vw - 1.5rem); max-width: none; }

h3 {
  display: flex;
  flex-wrap: wrap;
  align-items: baseline;
  margin: 1.1rem 0 0.4rem;
  font-size: 1rem;
}

h3 small {
  margin-inline-start: 0.6rem;
  color: var(--frost);
  font-weight: 400;
}

.practiced { margin-inline-start: auto; }
.practiced :global(svg) { margin-inline-end: 0.3rem; }

ul {
  display: grid;
  grid-template-columns: repeat(auto-fill, minmax(13.5rem, 1fr));
  gap: 0.35rem;
  margin: 0;
  padding: 0;
  list-style: none;
}

li { margin: 0; }

li button {
  display: grid;
  grid-template-columns: 1.5rem 1fr auto;
  align-items: center;
  width: 100%;
  padding: 0.45rem 0.7rem;
  border-radius: 0.6rem;
  background: var(--glass);
  text-align: start;
}

li button:hover { background: var(--glass-edge); }
li button[aria-current] { box-shadow: inset 0 0 0 2px var(--gold); }
li small { color: var(--frost); }

.song-frozen :global(svg) { opacity: 0.35; }
.song-thawed :global(svg) { color: #8fd3ff; fill: currentColor; }
.song-by_ear :global(svg) { color: var(--gold); fill: currentColor; }

.muted { margin-top: 1rem; }

@media (forced-colors: active) {
  li button[aria-current] { background: Highlight; color: HighlightText; }
  li button[aria-current] :global(*) { color: inherit; }
}
