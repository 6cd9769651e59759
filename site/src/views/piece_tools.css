.piece-tools {
  display: flex;
  align-items: center;
  gap: 0.4rem;
  height: 2.75rem;
  padding-inline: 1rem;
  overflow-x: auto;
}

strong { margin-inline-end: 0.4rem; white-space: nowrap }
button { flex: none; background: var(--card); border: 1px solid var(--border) }
button[aria-pressed="true"] { background: var(--primary); color: var(--primary-foreground) }
