.closures { display: grid; gap: 0.5rem; margin: 0; padding: 0; list-style: none }

.closure {
  display: grid;
  gap: 0.4rem;
  margin: 0;
  padding: 0.55rem 0.7rem 0.75rem;
  border: 1px solid var(--border);
  border-radius: var(--radius);
  background: var(--card);
}

.closure.previewed { border-color: #d99a00; box-shadow: 0 0 0 2px var(--signal-yellow) }
.heading { display: flex; align-items: center; gap: 0.5rem }
.heading button { margin-inline-start: auto }
.steps { display: flex; flex-wrap: wrap; gap: 0.2rem; margin: 0 }

.step {
  display: flex;
  align-items: center;
  gap: 0.15rem;
  padding: 0.05rem 0.35rem;
  border-radius: 0.3rem;
  background: var(--floor);
  font-size: 0.8rem;
}

.step [role=img] { display: flex }
