.planner {
  display: grid;
  grid-template:
    "top top" auto
    "table side" minmax(0, 1fr)
    "box box" auto / minmax(0, 1fr) 21.5rem;
  height: 100dvh;
}

header {
  grid-area: top;
  display: flex;
  align-items: center;
  gap: 1rem;
  padding: 0.45rem 1rem;
  border-bottom: 1px solid var(--border);
}

h1 {
  display: flex;
  align-items: center;
  gap: 0.5rem;
  margin: 0;
  font-size: 1.3rem;
  color: var(--primary-text);
  white-space: nowrap;
}

main {
  grid-area: table;
  display: grid;
  grid-template: auto minmax(0, 1fr) / minmax(0, 1fr);
  background: var(--floor);
}

aside {
  grid-area: side;
  padding: 0.5rem 1rem 1rem;
  border-inline-start: 1px solid var(--border);
  overflow-y: auto;
}
