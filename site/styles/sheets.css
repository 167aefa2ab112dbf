/* The tabs that are read from top to bottom. */
.sheet {
  display: grid;
  grid-template-columns: minmax(0, 1fr);
  gap: 1rem;
  max-width: 68rem;
  margin: 1.25rem auto;
  padding: 1.5rem 1.75rem;
  border: 1px solid var(--border);
  border-radius: var(--radius);
  background: var(--background);
}

.sheet :is(h2, h3, p) { margin: 0 }
.sheet h2 { font-size: 1.35rem }
.sheet td { padding-block: 0.45rem }

.effects { display: grid; grid-template-columns: minmax(6rem, max-content) 1fr; gap: 0.2rem 0.5rem; align-items: baseline; text-align: start }
.effects .gain { text-align: center }
.is-working :is(.effects, .cost) { opacity: 0.4 }

.shutdown-card {
  border-top: 0.7rem solid transparent;
  background:
    linear-gradient(var(--background) 0 0) padding-box,
    repeating-linear-gradient(135deg, #f0a020 0 14px, #0c2733 14px 28px) top / 100% 0.7rem no-repeat border-box;
}

.shutdown-card > header { display: flex; flex-wrap: wrap; align-items: start; justify-content: space-between; gap: 1rem }
.shutdown-card > header hgroup { flex: 1 1 14rem }
.card-tools { flex-wrap: nowrap }
.card-tools select { width: auto }
.shutdown-card small { display: block; color: var(--muted-foreground) }
.cut-advice { padding-left: 0.75rem; border-left: 3px solid var(--unpowered) }
.cut-advice ul { margin: 0.25rem 0 0 }
.cut-advice li { margin: 0 }
.step-start { font-size: 1.15rem; font-weight: 700; font-variant-numeric: tabular-nums }
.step-off.is-danger { color: var(--tone); font-weight: 700 }

@media print {
  .masthead, .verdict, .sheet .card-tools { display: none }
  .app, .app > main > [role=tabpanel] { display: block; height: auto; overflow: visible; background: none }
  :root { --background: white }
  .sheet { margin: 0; padding: 0; border: 0; background: none }
}
