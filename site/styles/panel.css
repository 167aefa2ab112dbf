/* The panel beside the outline, and the findings in it. */
.panel {
  display: grid;
  grid-template-columns: minmax(0, 1fr);
  align-content: start;
  gap: 0.85rem;
  min-height: 100%;
  padding: 1rem;
  background: var(--ground);
  overflow-wrap: anywhere;
}

.panel h2 { font-size: 1.05rem }
.panel :is(h2, p) { margin: 0 }

.findings { display: grid; gap: 0.5rem; margin: 0; padding: 0 }
.findings:empty { display: none }

.findings li {
  display: grid;
  grid-template-columns: auto 1fr;
  gap: 0.15rem 0.5rem;
  margin: 0;
  padding: 0.65rem 0.75rem;
  border: 1px solid color-mix(in srgb, var(--tone) 35%, var(--card));
  border-radius: var(--radius);
  background: color-mix(in srgb, var(--tone) 5%, var(--card));
}

.findings svg { margin-top: 0.15rem }
.findings p { grid-column: 2; margin: 0; font-size: 0.83rem }
.findings button { color: inherit; font-weight: inherit; text-align: start; white-space: normal }
