@import "stet/look";
@import "./layouts.css";

@palette { color: #6cc4f5 }

:root {
  --radius: 0.75rem;
  --font-heading: "Iowan Old Style", "Palatino Linotype", Palatino, Georgia, "Liberation Serif", serif;
  --night: #0b1433;
  --ink: #16224a;
  --snow: #f1f8ff;
  --frost: #b9cdea;
  --glass: rgb(190 220 255 / 0.1);
  --glass-edge: rgb(190 220 255 / 0.24);
  --gold: #ffd98a;
  --alarm: #ff9d94;
}

/* The page is always dark, and these replace the look's grays with the colors of the night. */
:root.dark {
  --background: #14214f;
  --card: #14214f;
  --popover: #14214f;
  --foreground: var(--snow);
  --muted-foreground: var(--frost);
  --secondary: #263a7a;
  --muted: #263a7a;
  --accent: #263a7a;
  --border: #3a4f8f;
}

body {
  background: var(--night);
  color: var(--snow);
}

dialog h2 {
  font-family: var(--font-heading);
  font-size: 1.7rem;
  font-weight: 400;
}

button {
  touch-action: manipulation;
}

/* A note has the same color wherever it appears. */
[data-note="do"] { --tint: #ffa3b8; }
[data-note="re"] { --tint: #ffd08a; }
[data-note="mi"] { --tint: #9cf0c4; }
[data-note="sol"] { --tint: #8fd3ff; }
[data-note="la"] { --tint: #cdb4ff; }

@media (prefers-reduced-motion: reduce) {
  *, ::before, ::after {
    animation: none !important;
    transition: none !important;
  }
}

/* The song's scroll bar would lie over the edge of the practice room. */
html:has(.room) { overflow: hidden; }
