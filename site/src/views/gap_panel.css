.closures { display: grid; gap: 0.5rem; margin: 0; padding: 0; list-style: none }

.closure {
  display: grid;
  gap: 0.4rem;
  margin: 0;
  padding: 0.55rem 0.7rem 0.75rem;
  border: 1px solid var(--border);
  border-radius: var(--radius);
  background: var(--card);
}

.closure.previewed { border-color: #d99a00; box-shadow: 0 0 0 2px var(--signal-yellow) }
.heading { display: flex; align-items: center; gap: 0.5rem }
.heading button { margin-inline-start: auto }
.steps { display: flex; flex-wrap: wrap; gap: 0.2rem; margin: 0 }

.step {
  display: flex;
  align-items: center;
  gap: 0.15rem;
  padding: 0.05rem 0.35rem;
  border-radius: 0.3rem;
  background: var(--floor);
  font-size: 0.8rem;
}

.leftover { display: grid; grid-template-columns: 1fr 1fr; gap: 1rem }
.meter { --fill: #2f9e63; font-variant-numeric: tabular-nums }
.meter.over { --fill: var(--signal-red) }
.bar { position: relative; height: 5px; margin-top: 2px; border-radius: 3px; background: var(--border) }
.bar div { height: 100%; min-width: 5px; border-radius: inherit; background: var(--fill) }

.bar::after {
  content: "";
  position: absolute;
  inset: -2px auto -2px 50%;
  border-left: 2px solid var(--muted-foreground);
}
