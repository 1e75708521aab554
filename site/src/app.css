.page {
  /* The height that the grid has to leave for everything else. */
  --around-grid: 12.5rem;
  isolation: isolate;
  display: grid;
  grid-template-rows: auto 1fr;
  min-height: 100dvh;
  background: none;
  color: var(--snow);
}

header {
  display: flex;
  align-items: center;
  gap: 0.25rem;
  padding: 0.75rem 1.5rem;
}

h1 {
  margin: 0 clamp(0rem, 25vw - 5.6rem, 1.5rem) 0 0;
  font-size: 1.6rem;
  font-weight: 400;
  font-style: italic;
}

/* The switch costs a star, so it keeps to the left, and title_bar.stet has Close on the right. */
header label {
  margin-inline-end: auto;
  white-space: nowrap;
}

.damage {
  display: flex;
  align-items: center;
  justify-content: space-between;
  gap: 1rem;
  width: min(32rem, 100% - 1.5rem);
  margin: 0.25rem auto 0.5rem;
}

main {
  display: grid;
  /* The desk stands on a row of fixed height, so a long hint doesn't move its buttons. */
  grid-template: "stage title" 1fr "stage desk" auto "stage ." max(0rem, 50dvh - 16rem) / minmax(0, 42rem) 22rem;
  justify-content: center;
  column-gap: 2rem;
  padding: 0 1.5rem 1rem;
}

.stage {
  grid-area: stage;
  align-self: center;
  container-type: inline-size;
}

hgroup {
  grid-area: title;
  align-self: end;
  margin: 0 0 0.75rem;
  padding-inline: 0.25rem;
}

hgroup p {
  margin: 0;
  color: var(--frost);
  font-size: 0.75rem;
  letter-spacing: 0.12em;
  text-transform: uppercase;
}

h2 {
  margin: 0;
  font-family: var(--font-heading);
  font-size: 2.1rem;
  font-weight: 400;
}

.desk {
  position: sticky;
  z-index: 3;
  bottom: 0;
  grid-area: desk;
  display: grid;
  grid-template-columns: minmax(0, 1fr);
  gap: 0.9rem;
  padding: 1.1rem;
  border: 1px solid var(--glass-edge);
  border-radius: 1.25rem;
  background: rgb(12 22 58 / 0.82);
}

/* This is as high after the thaw as before it, so the bars stay where they were. */
.drawer {
  display: grid;
  align-content: space-between;
  min-height: 6rem;
}

/* On a phone, the notes stay under the thumb while the grid scrolls behind them. */
@media (max-width: 60rem) {
  .page { --around-grid: 27rem; }
  header { padding: 0.4rem 0.4rem 0 0.9rem; }
  header label { gap: 0.35rem; font-size: 0.8rem; }
  header button { padding-inline: 0.5rem; }
  h1 { font-size: 1.15rem; }

  main {
    grid-template: "title" auto "stage" 1fr "desk" auto / minmax(0, 1fr);
    padding: 0;
  }

  .stage { margin-inline: 0.4rem; }

  hgroup {
    display: flex;
    flex-direction: row-reverse;
    align-items: baseline;
    justify-content: space-between;
    margin: 0;
    padding-inline: 0.9rem;
  }

  h2 { font-size: 1.1rem; }
  .drawer { min-height: 5.4rem; }

  .desk {
    gap: 0.4rem;
    padding: 0.6rem 0.75rem 0.4rem;
    border-width: 1px 0 0;
    border-radius: 1.1rem 1.1rem 0 0;
    background: rgb(12 22 58 / 0.96);
  }
}

/* This keeps the top bar to one row on the narrowest phones. */
@media (max-width: 22rem) {
  header { column-gap: 0; }
  h1 { font-size: 0.95rem; }
}

/* A phone on its side has no height to spare, so the desk goes back beside the grid, if both fit. */
@media (35.5rem <= width <= 60rem) and (orientation: landscape) {
  main { grid-template: "title title" auto "stage desk" 1fr / minmax(0, 1fr) 17rem; column-gap: 0; }
  .desk { align-self: end; }

  /* A touch screen has larger words on its buttons than this desk has room for. */
  .drawer :global(:is(.modes, .encore) button) { padding-inline: 0.25rem; font-size: 0.875rem; }
}

/* Here the desk would cover the grid, so it waits below, and only a hint's words stay in sight. */
@media (width < 35.5rem) and (height < 27rem) {
  .desk { position: static; }

  /* The notes and the drawer are this high, and hang below the window. */
  .desk:has(:global(.tone-hint)) { position: sticky; bottom: -10.1rem; }
}
