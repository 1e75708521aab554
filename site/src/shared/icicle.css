svg {
  display: block;
  width: 100%;
  height: 100%;
  overflow: visible;
  transform-origin: 50% 0;
  transition: filter 0.5s;
}

.ice {
  fill: var(--tint);
  stroke: rgb(255 255 255 / 0.75);
  stroke-width: 1;
  transition: fill 0.25s, d 0.25s;
}

.shade {
  fill: rgb(30 50 130 / 0.16);
  transition: d 0.25s;
}

.glint,
.line {
  fill: none;
  stroke-linecap: round;
}

.glint { stroke: rgb(255 255 255 / 0.8); stroke-width: 2.4; }
.line { stroke: var(--ink); stroke-width: 1.8; }
.feature { fill: var(--ink); }
.scarf { fill: #d63a4c; stroke: #d63a4c; stroke-linejoin: round; }
.stripes { stroke: #fff3e6; stroke-width: 2; }

text {
  fill: var(--ink);
  stroke: var(--tint);
  stroke-width: 2;
  stroke-linejoin: round;
  paint-order: stroke;
  font-size: 16.5px;
  font-weight: 700;
  text-anchor: middle;
}

.silent .ice { fill: rgb(175 212 255 / 0.24); stroke: rgb(205 228 255 / 0.55); }
.silent .line { stroke: #d5e6ff; }
.silent .glint { opacity: 0.45; }

.singing {
  filter: drop-shadow(0 0 0.7rem var(--tint)) brightness(1.1);
  transition-duration: 0.04s;
  animation: shiver 0.5s ease-out;
}

@keyframes shiver {
  20% { transform: skewX(3deg) scaleY(1.04); }
  50% { transform: skewX(-2deg); }
  75% { transform: skewX(1deg); }
}

.drip {
  fill: #eef9ff;
  transform-box: fill-box;
  transform-origin: 50% 0;
  animation: drip 2.9s ease-in var(--drip-delay) infinite backwards;
}

@keyframes drip {
  0% { scale: 0; }
  55% { scale: 1; translate: 0 0; opacity: 1; }
  75%, 100% { translate: 0 40px; opacity: 0; }
}
