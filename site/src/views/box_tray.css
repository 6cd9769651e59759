.tray {
  grid-area: box;
  min-width: 0;
  padding-top: 0.5rem;
  background: light-dark(#e3cfac, #33291d);
  border-top: 3px solid light-dark(#c4a675, #54432c);
}

header { display: flex; align-items: center; gap: 0.75rem; padding-inline: 1rem }
h2 { margin: 0; font-size: 1.05rem; white-space: nowrap }
header p { flex: 1; margin: 0; color: light-dark(#54452c, #cdbb9d) }

ul {
  display: flex;
  gap: 0.4rem;
  margin: 0;
  padding: 0.5rem 1rem 0.75rem;
  list-style: none;
  overflow-x: auto;
}

.compartment {
  display: grid;
  flex: none;
  gap: 0.25rem;
  min-width: 5rem;
  margin: 0;
  padding: 0.35rem 0.4rem;
  border-radius: var(--radius);
  background: var(--card);
  box-shadow: 0 1px 2px rgb(0 0 0 / 0.2);
  white-space: nowrap;
}

.used-up { background: color-mix(in srgb, var(--card) 45%, transparent); box-shadow: none }
.label { display: flex; justify-content: space-between; gap: 0.5rem }
.spare { color: var(--primary-text); font-weight: 600; font-variant-numeric: tabular-nums }
.used-up .spare { color: var(--muted-foreground) }

.ways { display: flex; gap: 2px }
.ways button { flex: 1; height: auto; padding: 0.1rem 0 }
.ways svg { width: 1.9rem; height: 3.1rem; overflow: visible }
.ways path { fill: none; stroke: currentColor; stroke-width: 3; vector-effect: non-scaling-stroke }
.ways .other-leg { opacity: 0.3 }
.ways circle { fill: #e09400 }
