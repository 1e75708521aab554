@import "stet/look";

@palette { color: #6cc4f5 }

:root {
  --radius: 0.75rem;
  --font-heading: "Iowan Old Style", "Palatino Linotype", Palatino, Georgia, "Liberation Serif", serif;
  --night: #0b1433;
  --ink: #16224a;
  --snow: #f1f8ff;
  --frost: #b9cdea;
  --glass: rgb(190 220 255 / 0.1);
  --glass-edge: rgb(190 220 255 / 0.24);
  --gold: #ffd98a;
  --alarm: #ff9d94;
}

body {
  background: var(--night);
  color: var(--snow);
}

button {
  touch-action: manipulation;
}

/* A note has the same color wherever it appears. */
[data-note="do"] { --tint: #ffa3b8; }
[data-note="re"] { --tint: #ffd08a; }
[data-note="mi"] { --tint: #9cf0c4; }
[data-note="sol"] { --tint: #8fd3ff; }
[data-note="la"] { --tint: #cdb4ff; }

@media (prefers-reduced-motion: reduce) {
  *, ::before, ::after {
    animation: none !important;
    transition: none !important;
  }
}
