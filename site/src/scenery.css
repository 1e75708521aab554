.scenery {
  position: fixed;
  z-index: -1;
  inset: 0;
  overflow: hidden;
  background: linear-gradient(#080f2b, #12235a 60%, #234a86);
}

.scenery > * { position: absolute; }

.aurora {
  inset: -10% -20% 35%;
  background:
    radial-gradient(38% 26% at 30% 42%, rgb(70 240 190 / 0.26), transparent),
    radial-gradient(34% 22% at 58% 30%, rgb(80 190 255 / 0.22), transparent),
    radial-gradient(30% 26% at 78% 44%, rgb(190 120 255 / 0.24), transparent);
  rotate: -7deg;
  animation: drift 22s ease-in-out infinite alternate;
}

@keyframes drift {
  to { translate: 6% 3%; }
}

.stars {
  width: 100%;
  height: 100%;
  fill: #dbe9ff;
  opacity: 0.55;
}

.sunrise {
  inset: 0;
  background:
    radial-gradient(55% 42% at 38% 92%, #ffe2a0, rgb(255 170 120 / 0.5) 45%, transparent),
    linear-gradient(#27306e, #5b4a96 40%, #b8659a 72%, #f59a7e);
  opacity: 0;
  transition: opacity 3s;
}

.land {
  bottom: 0;
  width: 100%;
  height: max(18vw, 11rem);
}

path { transition: fill 3s; }
.far { fill: #2b4788; }
.near { fill: #3f60a5; }
.pine { fill: #12214f; }

.flake {
  top: -1rem;
  width: 4px;
  height: 4px;
  border-radius: 50%;
  background: #fff;
  opacity: 0.45;
  transition: opacity 3s;
  animation: fall linear infinite;
}

@keyframes fall {
  to { translate: 6vw 105vh; }
}

.dawn .sunrise { opacity: 1; }
.dawn .far { fill: #a878b4; }
.dawn .near { fill: #d9a5c6; }
.dawn .pine { fill: #43397a; }
.dawn .flake { opacity: 0; }
