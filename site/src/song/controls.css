/* These buttons have to fit the drawer, whose height layouts.css counts on. */
.modes {
  display: grid;
  grid-template-columns: repeat(3, 1fr);
  width: auto;
  background: var(--glass);
}

.modes [aria-pressed="true"] {
  background: var(--snow);
  color: var(--ink);
}

.tools {
  display: grid;
  grid-auto-flow: column;
  grid-auto-columns: 1fr;
}

.tools button {
  flex-direction: column;
  gap: 0.2rem;
  height: auto;
  padding: 0.45rem 0;
  font-size: 0.75rem;
}

.encore {
  display: grid;
  grid-template-columns: 1fr 1fr;
  gap: 0.5rem;
}

.encore button { height: 2.45rem; padding-inline: 0.25rem; }
.encore .primary { grid-column: 1 / -1; }

@media (forced-colors: active) {
  .modes [aria-pressed="true"] { background: Highlight; color: HighlightText; }
}
