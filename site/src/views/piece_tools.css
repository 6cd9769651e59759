/* Its height doesn't depend on what it holds, so the table stays put when a piece is selected. */
.piece-tools {
  display: flex;
  align-items: center;
  gap: 0.4rem;
  height: 2.75rem;
  padding-inline: 1rem;
  overflow-x: auto;
}

.group { display: flex; align-items: center; gap: 0.4rem; max-width: 100% }

/* A long name is cut short before any button is. */
.group:first-child { min-width: 0 }
strong { margin-inline-end: 0.4rem; white-space: nowrap; overflow: hidden; text-overflow: ellipsis }

button { flex: none; background: var(--card); border: 1px solid var(--border) }
button[aria-pressed="true"] { background: var(--primary); color: var(--primary-foreground) }

/* Where one row is too short for all the buttons, each group has its own. */
@container (max-width: 50rem) {
  .piece-tools { flex-direction: column; align-items: start; justify-content: center; height: 5.5rem }
}

@container (max-width: 27rem) {
  .piece-tools { padding-inline: 0.6rem }
  button:not(.icon) :global(svg) { display: none }
}
