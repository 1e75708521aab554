/* This is the page in a wide window. layouts.css has the other layouts. */
.page {
  isolation: isolate;
  display: grid;
  grid-template-rows: auto 1fr;
  min-height: 100dvh;
  background: none;
  color: var(--snow);
}

.top-bar {
  display: flex;
  align-items: center;
  gap: 0.25rem;
  padding: 0.75rem 1.5rem;
}

h1 {
  margin: 0 clamp(0rem, 25vw - 5.6rem, 1.5rem) 0 0;
  font-size: 1.6rem;
  font-weight: 400;
  font-style: italic;
}

/* The switch costs a star, so it keeps to the left, and title_bar.stet has Close on the right. */
.top-bar label {
  margin-inline-end: auto;
  white-space: nowrap;
}

.damage {
  display: flex;
  align-items: center;
  justify-content: space-between;
  gap: 1rem;
  width: min(32rem, 100% - 1.5rem);
  margin: 0.25rem auto 0.5rem;
}

main {
  display: grid;
  /* The desk stands on a row of fixed height, so a long hint doesn't move its buttons. */
  grid-template: "stage title" 1fr "stage desk" auto "stage ." max(0rem, 50dvh - 16rem) / minmax(0, 42rem) 22rem;
  justify-content: center;
  column-gap: 2rem;
  padding: 0 1.5rem 1rem;
}

.stage {
  grid-area: stage;
  align-self: center;
  container-type: inline-size;
}

hgroup {
  grid-area: title;
  align-self: end;
  margin: 0 0 0.75rem;
  padding-inline: 0.25rem;
}

hgroup p {
  margin: 0;
  color: var(--frost);
  font-size: 0.75rem;
  letter-spacing: 0.12em;
  text-transform: uppercase;
}

h2 {
  margin: 0;
  font-family: var(--font-heading);
  font-size: 2.1rem;
  font-weight: 400;
}

.desk {
  position: sticky;
  z-index: 3;
  bottom: 0;
  grid-area: desk;
  display: grid;
  grid-template-columns: minmax(0, 1fr);
  gap: 0.9rem;
  padding: 1.1rem;
  border: 1px solid var(--glass-edge);
  border-radius: 1.25rem;
  background: rgb(12 22 58 / 0.82);
}

/* This is as high after the thaw as before it, so the bars stay where they were. */
.drawer {
  display: grid;
  align-content: space-between;
  min-height: 6rem;
}
