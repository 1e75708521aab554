/* The verdict and its buttons have their room from the start, so nothing moves at Check. */
.question {
  display: grid;
  grid-template-rows: auto minmax(5.5rem, 11rem) minmax(5rem, auto) 2.5rem auto auto;
  align-content: start;
  gap: 1rem;
  max-width: 28rem;
  height: 100%;
  margin-inline: auto;
  text-align: center;
}

hgroup { margin: 0; }
h3 { margin: 0; font-size: 1.2rem; }
p { margin: 0; }
hgroup p { color: var(--frost); font-size: 0.85rem; }

#verdict { align-self: center; }

strong {
  color: var(--alarm);
  font-family: var(--font-heading);
  font-size: 1.4rem;
  line-height: 1.2;
}

.right { color: var(--gold); }

.replays,
.whistles,
.onward {
  display: grid;
  grid-auto-flow: column;
  grid-auto-columns: 1fr;
  gap: 0.5rem;
}

.replays button, .whistles button { padding-inline: 0.25rem; }
.replays button { height: 2.5rem; }
.onward button { height: 2.75rem; }
.whistles button { position: relative; height: 3.9rem; font-size: 1rem; }
.whistles [aria-pressed="true"] { background: var(--snow); color: var(--ink); }

/* A pick has a tick until it's marked, and a light has to stand out from that. */
.note.choice { position: relative; }
.note.choice.ringing { translate: 0 -0.4rem; filter: brightness(1.15) drop-shadow(0 0 0.9rem var(--tint)); }
.choice[aria-pressed="true"] { box-shadow: inset 0 0 0 2px var(--ink), 0 0 0 2px var(--snow); }

.choice[aria-pressed="true"]:not(.marked)::after {
  content: "✓" / "";
  position: absolute;
  top: -0.5rem;
  right: -0.25rem;
  width: 1.3rem;
  border-radius: 50%;
  background: var(--snow);
  font-size: 0.85rem;
  line-height: 1.3rem;
}

@media (forced-colors: active) {
  .choice[aria-pressed="true"] { box-shadow: inset 0 0 0 2px var(--ink), 0 0 0 3px Highlight; }
  .whistles [aria-pressed="true"] { background: Highlight; color: HighlightText; }
}
