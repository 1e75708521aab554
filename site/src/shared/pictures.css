button {
  position: relative;
  display: block;
  min-height: 0;
  padding: 0;
  background: none;
}

svg {
  display: block;
  width: 100%;
  height: 100%;
  overflow: visible;
  transition: filter 0.2s;
}

.calling svg { filter: drop-shadow(0 0 0.6rem var(--gold)); }

@media (hover: hover) {
  button:hover svg { filter: drop-shadow(0 0 0.6rem var(--gold)); }
}

.cord, .band, .shine, .legs, .wing-bar, .waves {
  fill: none;
  stroke-linecap: round;
  stroke-width: 2;
}

.waves { stroke: var(--gold); opacity: 0; transition: opacity 0.2s; }
.calling .waves { opacity: 1; }

.cord { stroke: #d63a4c; stroke-width: 3; }
.brass { fill: #f5c462; }
.clapper { fill: #b9822e; }
.band { stroke: #cf9738; }
.shine { stroke: #fff3cf; stroke-width: 2.5; }
.swing { transform-origin: 30px 0; }
.calling .swing { animation: swing 1.4s ease-out; }

@keyframes swing {
  10% { rotate: 16deg; }
  32% { rotate: -12deg; }
  55% { rotate: 7deg; }
  78% { rotate: -3deg; }
}

.breast { fill: #f4705f; }
.back { fill: #8fa3c8; }
.dark-feathers { fill: #232c55; stroke: #8fa3c8; stroke-linejoin: round; }
.wing-bar { stroke: var(--snow); }
.eye { fill: #fff; }
.beak { fill: var(--gold); transform-origin: 56px 25.5px; transition: rotate 0.1s; }
.legs { stroke: #d9a960; }
.puff { transform-origin: 38px 52px; }
.calling .puff { animation: puff 0.85s ease-in-out infinite; }
.calling .upper { rotate: -16deg; }
.calling .lower { rotate: 16deg; }

@keyframes puff {
  25%, 55% { scale: 1.08; }
}
