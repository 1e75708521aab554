/* It fills the window, so that a stray click beside it can't end a round. */
.room {
  --gutter: max(0.9rem, 50vw - 19rem);
  display: flex;
  flex-direction: column;
  width: 100vw;
  max-width: none;
  height: 100dvh;
  max-height: none;
  margin: 0;
  padding: 0;
  overflow: hidden;
  border: 0;
  border-radius: 0;
  /* A high-contrast theme drops a gradient, so there has to be a color under it. */
  background: linear-gradient(var(--night), #1b2f6b) var(--night);
}

.title-bar {
  align-items: center;
  margin: 0;
  padding: 0.5rem var(--gutter);
}

h2 { margin: 0 auto 0 0; }

.floor {
  flex: 1;
  margin: 0;
  padding: 0.25rem var(--gutter) 1rem;
  overflow-y: auto;
  overscroll-behavior: contain;
}

p { margin: 0; color: var(--frost); font-size: 0.9rem; }
section { margin-top: 0.9rem; }

.lesson, .song {
  display: grid;
  grid-template-columns: 2.25rem 1fr auto auto;
  align-items: center;
  gap: 0.6rem;
  width: 100%;
  padding: 0.35rem 0.7rem;
  border: 1px solid var(--glass-edge);
  border-radius: 0.75rem;
  background: var(--glass);
  text-align: start;
}

.lesson:hover, .song:not([aria-disabled="true"]):hover { background: var(--glass-edge); }
.lesson:focus, .song:focus { outline: 2px solid var(--gold); outline-offset: 0; }
small { color: var(--frost); }
.picture { height: 2.25rem; }

.song .picture { display: grid; place-items: center; color: var(--gold); font-size: 1.5rem; }
cite { display: block; color: var(--frost); font-size: 0.85rem; font-style: normal; }
#thaw-first { margin: 0.4rem 0.7rem 0; }

.forget { margin-top: 1rem; }

.summary {
  display: grid;
  justify-items: center;
  gap: 1rem;
  padding-top: 10dvh;
  text-align: center;
}

.summary .sounds { justify-content: center; }
h3 { margin: 0; font-family: var(--font-heading); font-size: 1.7rem; font-weight: 400; }

.sounds {
  display: flex;
  flex-wrap: wrap;
  gap: 0.35rem;
  margin: 0.4rem 0 0;
  padding: 0;
  list-style: none;
}

li { margin: 0; }

.sound {
  display: grid;
  justify-items: center;
  gap: 0.2rem;
  min-width: 3.5rem;
  padding: 0.3rem 0.6rem 0.45rem;
  border-radius: 0.6rem;
  background: rgb(5 12 40 / 0.5);
  font-size: 0.9rem;
}

.sound:hover { background: var(--glass-edge); }
.sound span { display: flex; gap: 0.3em; }
b { color: var(--tint, inherit); font-weight: 600; }

i {
  width: 0.5rem;
  height: 0.5rem;
  border: 1px solid #8fa8d6;
  border-radius: 50%;
}

.won { border-color: var(--gold); background: var(--gold); }

@media (forced-colors: active) {
  .won { background: CanvasText; }
}
