.planner {
  display: grid;
  grid-template:
    "top top" auto
    "table side" minmax(0, 1fr)
    "box box" auto / minmax(0, 1fr) 21.5rem;
  height: 100dvh;
}

main {
  grid-area: table;
  display: grid;
  grid-template: auto minmax(0, 1fr) / minmax(0, 1fr);
  background: var(--floor);
  container-type: inline-size;
}

aside {
  grid-area: side;
  padding: 0.5rem 1rem 1rem;
  border-inline-start: 1px solid var(--border);
  overflow-y: auto;
}

/* On a small screen the parts are stacked, and the page scrolls. */
@media (max-width: 50rem), (max-height: 32rem) {
  .planner {
    grid-template: "top" auto "table" auto "box" auto "side" auto / minmax(0, 1fr);
    height: auto;
  }

  main { grid-template-rows: auto calc(min(85vw, 75dvh) - 2.75rem) }
  aside { border-inline-start: none }
}
