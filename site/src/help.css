.help { width: min(37rem, 100vw - 1.5rem); max-width: none; }

.lessons {
  display: grid;
  grid-template-columns: 3.5rem 1fr;
  gap: 1.1rem 1rem;
  margin-block: 1.25rem;
}

figure {
  display: grid;
  grid-template: minmax(0, 1fr) / minmax(0, 1fr);
  place-items: center;
  height: 3.5rem;
  margin: 0;
  color: var(--gold);
  font-size: 1.7rem;
}

.lessons p {
  margin: 0;
  color: var(--frost);
  font-size: 0.95rem;
}

b { display: block; color: var(--snow); }
.row { margin-top: 0.5rem; }

.keys {
  display: grid;
  grid-template-columns: repeat(auto-fit, minmax(14rem, 1fr));
  gap: 0 2rem;
}
