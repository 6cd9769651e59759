.closures { display: grid; gap: 0.5rem; margin: 0; padding: 0; list-style: none }

.closure, .swap {
  display: grid;
  gap: 0.4rem;
  margin: 0;
  padding: 0.55rem 0.7rem 0.75rem;
  border: 1px solid var(--border);
  border-radius: var(--radius);
  background: var(--card);
}

.previewed { border-color: #d99a00; box-shadow: 0 0 0 2px var(--signal-yellow) }
.heading { display: flex; align-items: center; gap: 0.5rem }
.heading button { margin-inline-start: auto }
.steps { display: flex; flex-wrap: wrap; gap: 0.2rem; margin: 0 }

.step {
  display: flex;
  align-items: center;
  gap: 0.15rem;
  padding: 0.05rem 0.35rem;
  border-radius: 0.3rem;
  background: var(--floor);
  font-size: 0.8rem;
}

.completed { display: grid; gap: 0.4rem; margin-top: 0.3rem; padding-top: 0.5rem; border-top: 1px solid var(--border) }
.step [role=img] { display: flex }

/* It's there before its answer, so that a screen reader hears that arrive, but takes no room. */
.swaps { display: grid; gap: 0.5rem }
.swaps:empty { position: absolute }
.swap dl { display: grid; grid-template-columns: auto 1fr; align-items: baseline; gap: 0.3rem 0.6rem; margin: 0 }
.swap dt { margin: 0; color: var(--muted-foreground); font-weight: normal }
h3 { font-size: 0.95rem }
