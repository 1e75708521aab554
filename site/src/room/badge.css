.mark {
  position: absolute;
  top: -0.6rem;
  right: -0.25rem;
  display: grid;
  place-content: center;
  width: 1.5rem;
  height: 1.5rem;
  border-radius: 50%;
  box-shadow: 0 0 0 2px var(--night);
  color: var(--ink);
  font-size: 1rem;
  forced-color-adjust: none;
}

.shape { stroke-width: 3.5; }
.mark-right { background: var(--gold); }
.mark-wrong { background: var(--alarm); }
.mark-missed { background: var(--night); color: var(--snow); }
