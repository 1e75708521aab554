button {
  position: relative;
  display: block;
  min-height: 0;
  padding: 0;
  background: none;
}

svg {
  display: block;
  width: 100%;
  height: 100%;
  overflow: visible;
  transition: filter 0.2s;
}

.unmatched::after {
  content: "!";
  position: absolute;
  top: 0.3rem;
  right: calc(50% + 0.9rem);
  width: 1.2rem;
  border-radius: 50%;
  background: var(--alarm);
  box-shadow: 0 0 0 2px var(--night);
  color: var(--ink);
  font-size: 0.85rem;
  font-weight: 800;
  line-height: 1.2rem;
  text-align: center;
}

.calling svg { filter: drop-shadow(0 0 0.6rem var(--gold)); }

@media (hover: hover) {
  button:hover svg { filter: drop-shadow(0 0 0.6rem var(--gold)); }
}

.cord, .band, .shine, .legs, .wing-bar, .waves {
  fill: none;
  stroke-linecap: round;
  stroke-width: 2;
}

.waves { stroke: var(--gold); opacity: 0; transition: opacity 0.2s; }
.calling .waves { opacity: 1; }

.bell { width: 100%; height: min(var(--cell-height) * 0.58, 4.75rem); }
.cord { stroke: #d63a4c; stroke-width: 3; }
.brass { fill: #f5c462; }
.clapper { fill: #b9822e; }
.band { stroke: #cf9738; }
.shine { stroke: #fff3cf; stroke-width: 2.5; }
.swing { transform-origin: 30px 0; }
.calling .swing { animation: swing 1.4s ease-out; }

@keyframes swing {
  10% { rotate: 16deg; }
  32% { rotate: -12deg; }
  55% { rotate: 7deg; }
  78% { rotate: -3deg; }
}

.bird { width: 100%; height: clamp(2.75rem, var(--cell-height) * 0.5, 4.25rem); }
.breast { fill: #f4705f; }
.back { fill: #8fa3c8; }
.dark-feathers { fill: #232c55; stroke: #8fa3c8; stroke-linejoin: round; }
.wing-bar { stroke: var(--snow); }
.eye { fill: #fff; }
.beak { fill: var(--gold); transform-origin: 56px 25.5px; transition: rotate 0.1s; }
.legs { stroke: #d9a960; }
.puff { transform-origin: 38px 52px; }
.calling .puff { animation: puff 0.85s ease-in-out infinite; }
.calling .upper { rotate: -16deg; }
.calling .lower { rotate: 16deg; }

@keyframes puff {
  25%, 55% { scale: 1.08; }
}

.teacher {
  display: grid;
  grid-template-rows: minmax(0, 1fr) auto;
  gap: 0.4rem;
  justify-self: center;
  width: 10rem;
  height: 100%;
  padding: 0.6rem;
  border: 1px solid var(--glass-edge);
  border-radius: 1.1rem;
  background: var(--glass);
  text-align: center;
}

.teacher.calling { border-color: var(--gold); }
