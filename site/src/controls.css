/* The notes are bars of a glockenspiel, which get shorter as they get higher. */
.notes {
  --longest: 8.5rem;
  --shorter-by: 0.7rem;
  display: grid;
  grid-template-columns: repeat(5, 1fr);
  align-items: center;
  gap: 0.5rem;
}

.note {
  display: grid;
  place-content: center;
  height: calc(var(--longest) - var(--rank) * var(--shorter-by));
  border-radius: 0.8rem;
  background: linear-gradient(150deg, rgb(255 255 255 / 0.5), transparent 45%) var(--tint);
  box-shadow: inset 0 -0.25rem rgb(30 50 130 / 0.2);
  color: var(--ink);
  font-size: 1.15rem;
  font-weight: 700;
  text-align: center;
  transition: translate 0.1s, filter 0.3s;
}

.note.ringing { filter: drop-shadow(0 0 0.6rem var(--tint)); }
.note:active { translate: 0 2px; }

/* In the practice room a pick has a tick until it's marked, and a light has to stand out from that. */
.note[aria-pressed] { position: relative; }
.note[aria-pressed].ringing { translate: 0 -0.4rem; filter: brightness(1.15) drop-shadow(0 0 0.9rem var(--tint)); }
.note[aria-pressed="true"] { box-shadow: inset 0 0 0 2px var(--ink), 0 0 0 2px var(--snow); }

.note[aria-pressed="true"]:not(.marked)::after {
  content: "✓" / "";
  position: absolute;
  top: -0.5rem;
  right: -0.25rem;
  width: 1.3rem;
  border-radius: 50%;
  background: var(--snow);
  font-size: 0.85rem;
  line-height: 1.3rem;
}

.modes {
  display: grid;
  grid-template-columns: repeat(3, 1fr);
  width: auto;
  background: var(--glass);
}

.modes [aria-pressed="true"] {
  background: var(--snow);
  color: var(--ink);
}

.tools {
  display: grid;
  grid-auto-flow: column;
  grid-auto-columns: 1fr;
}

.tools button {
  flex-direction: column;
  gap: 0.2rem;
  height: auto;
  padding: 0.45rem 0;
  font-size: 0.75rem;
}

.encore {
  display: grid;
  grid-template-columns: 1fr 1fr;
  gap: 0.5rem;
}

.encore button { height: 2.45rem; padding-inline: 0.25rem; }
.encore .primary { grid-column: 1 / -1; }

@media (max-width: 60rem) {
  .notes {
    --longest: 3.9rem;
    --shorter-by: 0.28rem;
  }
}

@media (forced-colors: active) {
  .note[aria-pressed="true"] { box-shadow: inset 0 0 0 2px var(--ink), 0 0 0 3px Highlight; }
  .modes [aria-pressed="true"] { background: Highlight; color: HighlightText; }
}
