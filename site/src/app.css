.planner {
  display: grid;
  grid-template:
    "top top" auto
    "table side" minmax(0, 1fr)
    "box box" auto / minmax(0, 1fr) 21.5rem;
  height: 100dvh;
}

main {
  grid-area: table;
  display: grid;
  grid-template: auto minmax(0, 1fr) / minmax(0, 1fr);
  background: var(--floor);
}

aside {
  grid-area: side;
  padding: 0.5rem 1rem 1rem;
  border-inline-start: 1px solid var(--border);
  overflow-y: auto;
}
