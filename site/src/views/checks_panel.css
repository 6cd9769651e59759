section { display: grid; gap: 0.55rem; margin-bottom: 1.25rem }
h2, p { margin: 0 }

article {
  display: grid;
  gap: 0.4rem;
  padding: 0.55rem 0.7rem 0.75rem;
  border: 1px solid var(--border);
  border-radius: var(--radius);
  background: var(--card);
}

article:hover { border-color: var(--muted-foreground) }
.row { --gap: 0.5rem }
