/* The tabs that are read from top to bottom. */
.sheet {
  display: grid;
  grid-template-columns: minmax(0, 1fr);
  gap: 1rem;
  max-width: 68rem;
  margin: 1.25rem auto;
  padding: 1.5rem 1.75rem;
  border: 1px solid var(--border);
  border-radius: var(--radius);
  background: var(--background);
}

.sheet :is(h2, h3, p) { margin: 0 }
.sheet h2 { font-size: 1.35rem }
.sheet td { padding-block: 0.45rem }

.effects { display: grid; grid-template-columns: minmax(6rem, max-content) 1fr; gap: 0.2rem 0.5rem; align-items: baseline; text-align: start }
.effects .gain { text-align: center }
.is-working :is(.effects, .cost) { opacity: 0.4 }
