.teacher {
  display: grid;
  grid-template-rows: minmax(0, 1fr) auto;
  gap: 0.4rem;
  justify-self: center;
  width: 10rem;
  height: 100%;
  padding: 0.6rem;
  border: 1px solid var(--glass-edge);
  border-radius: 1.1rem;
  background: var(--glass);
  text-align: center;
}

.teacher.calling { border-color: var(--gold); }
