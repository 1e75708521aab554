p {
  min-height: 3lh;
  margin: 0;
  font-size: 1rem;
  line-height: 1.4;
}

.tone-hint { color: var(--gold); }
.tone-trouble { color: var(--alarm); }
.tone-joy { color: var(--gold); font-size: 1.1rem; min-height: 4.2rem; }
