/* The bars get shorter as they get higher. */
.notes {
  --longest: 8.5rem;
  --shorter-by: 0.7rem;
  display: grid;
  grid-template-columns: repeat(5, 1fr);
  align-items: center;
  gap: 0.5rem;
}

.note {
  display: grid;
  place-content: center;
  height: calc(var(--longest) - var(--rank) * var(--shorter-by));
  border-radius: 0.8rem;
  background: linear-gradient(150deg, rgb(255 255 255 / 0.5), transparent 45%) var(--tint);
  box-shadow: inset 0 -0.25rem rgb(30 50 130 / 0.2);
  color: var(--ink);
  font-size: 1.15rem;
  font-weight: 700;
  text-align: center;
  transition: translate 0.1s, filter 0.3s;
}

.note.ringing { filter: drop-shadow(0 0 0.6rem var(--tint)); }
.note:active { translate: 0 2px; }
