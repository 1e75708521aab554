/* The page's layouts. All of its own rules that ask for the window's size are here.

   Layout     Window, in pixels at 16 to a rem          Where the desk with the notes is
   Wide       over 960 wide                             beside the grid
   Stacked    up to 960 wide, but for the next two      along the bottom edge, over the grid
   Sideways   568 to 960 wide, and wider than high      beside the grid
   Short      under 568 wide, and under 432 high        below the grid, and out of sight at first

   Wide is what each view's own sheet draws. Stacked changes that, and Sideways and Short change
   Stacked. The views' sheets come after this one, so a selector here has to outrank theirs, which
   is what ".page" is for. windows.tests and test/windows.py check the result. */

/* Stacked. On a phone, the notes stay under the thumb while the grid scrolls behind them. */
@media (width <= 60rem) {
  :root {
    /* The desk has the coach's words, the notes and the drawer, with a gap below each. */
    --notes-height: 3.9rem;
    --drawer-height: 5.4rem;
    --desk-gap: 0.4rem;

    /* These have to cover the desk, and its part above the notes, with the longest hint at 320
       pixels wide. Check them after changing the sizes above, or those of .desk and #coach. */
    --tallest-desk: 19rem;
    --tallest-hint: 9.5rem;

    /* An icicle that a hint or an arrow key reaches has to scroll clear of the desk. */
    scroll-padding-bottom: var(--tallest-desk);
  }

  .page .top-bar { padding: 0.4rem 0.4rem 0 0.9rem; }
  .top-bar h1 { font-size: 1.15rem; }
  .top-bar label { gap: 0.35rem; font-size: 0.8rem; }
  .top-bar button { padding-inline: 0.5rem; }

  .page main {
    grid-template: "title" auto "stage" 1fr "desk" auto / minmax(0, 1fr);
    padding: 0;
  }

  .page main hgroup {
    display: flex;
    flex-direction: row-reverse;
    align-items: baseline;
    justify-content: space-between;
    margin: 0;
    padding-inline: 0.9rem;
  }

  .page main h2 { font-size: 1.1rem; }
  .page .stage { margin-inline: 0.4rem; }

  .page .grid {
    --around-grid: 27rem;
    --clue-width: 4.9rem;
    --echo-width: 2rem;
  }

  .page .desk {
    gap: var(--desk-gap);
    padding: 0.6rem 0.75rem var(--desk-gap);
    border-width: 1px 0 0;
    border-radius: 1.1rem 1.1rem 0 0;
    background: rgb(12 22 58 / 0.96);
  }

  #coach {
    min-height: 2lh;
    font-size: 0.8rem;
    line-height: 1.3;
  }

  /* The practice room's notes shrink too. */
  .page .notes {
    --longest: var(--notes-height);
    --shorter-by: 0.28rem;
  }

  .page .drawer { min-height: var(--drawer-height); }
}

/* Sideways. A phone on its side has no height to spare, so the desk goes back beside the grid. */
@media (35.5rem <= width <= 60rem) and (orientation: landscape) {
  :root { scroll-padding-bottom: auto; }

  .page main {
    grid-template: "title title" auto "stage desk" 1fr / minmax(0, 1fr) 17rem;
    column-gap: 0;
  }

  .page .desk { align-self: end; }

  /* A touch screen has larger words on its buttons than this desk has room for. */
  .drawer :is(.modes, .encore) button { padding-inline: 0.25rem; font-size: 0.875rem; }
}

/* Short. The desk would cover the grid, so it waits below, and only a hint stays in sight. */
@media (width < 35.5rem) and (height < 27rem) {
  :root { scroll-padding-bottom: 0; }
  .page .desk { position: static; }

  /* The notes and the drawer hang below the window. */
  .page .desk:has(.tone-hint) {
    position: sticky;
    bottom: calc(-1 * (var(--notes-height) + var(--drawer-height) + 2 * var(--desk-gap)));
  }

  /* The words have to leave room above them for an icicle. */
  :root:has(.tone-hint) { scroll-padding-bottom: min(var(--tallest-hint), 100dvh - 4.5rem); }
}

/* The last two only trim a layout. This keeps the top bar to one row on a narrow phone. */
@media (width <= 22rem) {
  .page .top-bar { column-gap: 0; }
  .top-bar h1 { font-size: 0.95rem; }
}

/* A step's tag has no room for its arrow on a small phone, or at the narrow end of Sideways. */
@media (width <= 23rem), (35.5rem <= width <= 41rem) and (orientation: landscape) {
  .page .step { padding-inline: 0.15em; }
  .page .step svg { display: none; }
}
