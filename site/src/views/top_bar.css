header {
  grid-area: top;
  display: flex;
  align-items: center;
  gap: 0.35rem;
  padding: 0.45rem 1rem;
  border-bottom: 1px solid var(--border);
}

h1 {
  display: flex;
  align-items: center;
  gap: 0.5rem;
  margin: 0 auto 0 0;
  font-size: 1.3rem;
  color: var(--primary-text);
  white-space: nowrap;
}

/* Where there's no room for the buttons' words, only screen readers get them. */
@media (max-width: 60rem) {
  header { gap: 0 }

  header :global(button > span) {
    position: absolute;
    width: 1px;
    overflow: hidden;
    clip-path: inset(50%);
  }
}

@media (max-width: 34rem) {
  header { flex-wrap: wrap; row-gap: 0.4rem; justify-content: space-between }
  h1 { flex-basis: 100% }
}
