.bell { width: 100%; height: min(var(--cell-height) * 0.58, 4.75rem); }
.bird { width: 100%; height: clamp(2.75rem, var(--cell-height) * 0.5, 4.25rem); }

.unmatched::after {
  content: "!";
  position: absolute;
  top: 0.3rem;
  right: calc(50% + 0.9rem);
  width: 1.2rem;
  border-radius: 50%;
  background: var(--alarm);
  box-shadow: 0 0 0 2px var(--night);
  color: var(--ink);
  font-size: 0.85rem;
  font-weight: 800;
  line-height: 1.2rem;
  text-align: center;
}
