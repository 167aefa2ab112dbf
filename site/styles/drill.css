/* The drill is always dark, as the ship would be. */
.drill {
  --plate: #10303e;
  display: grid;
  grid-template-columns: 21rem minmax(0, 1fr);
  align-content: start;
  gap: 1.5rem 2rem;
  min-height: 100%;
  padding: 1.5rem max(1rem, 50% - 37rem);
  background: #071a22;
  color: var(--foreground);
  font-variant-numeric: tabular-nums;
  overflow-wrap: anywhere;
}

.drill :is(h3, p, ul, li) { margin: 0 }
.drill ul { padding: 0; list-style: none }

.drill > header { grid-column: 1 / -1; display: flex; flex-wrap: wrap; align-items: center; gap: 0.6rem }
.drill > header .primary { min-width: 9rem; border: 0; background: var(--stopping); color: #071a22 }
.drill > header input { flex-basis: 100%; max-width: none }

.drill .stopwatch { margin-right: auto }
.stopwatch span { color: var(--stopping); font-size: 3.5rem; font-weight: 700; line-height: 1 }
.stopwatch small { margin-left: 0.75rem; color: var(--muted-foreground) }

.phase-running { --tone: var(--running) }
.phase-stopping { --tone: var(--stopping) }
.phase-cut_off { --tone: var(--unpowered) }
.phase-off { --tone: var(--muted-foreground); color: var(--muted-foreground) }

.roll-call { display: grid; align-content: start; gap: 1rem }
.roll-call h3 { color: var(--tone); font-size: 0.85rem }
.roll-call li { display: flex; align-items: center; gap: 0.5rem; padding: 0.35rem 0; border-bottom: 1px solid var(--plate) }
.roll-call .item-icon { color: var(--tone) }
.roll-call li :last-child { flex: none; margin-left: auto }
.roll-call .people li > :not(.whereabouts) { flex: none }
.roll-call .people .whereabouts { flex: initial; text-align: end }

.gauges { display: grid; grid-template-columns: repeat(auto-fill, minmax(15rem, 1fr)); align-content: start; gap: 1rem }

.gauge {
  --level: var(--charged);
  display: grid;
  align-content: start;
  gap: 0.6rem;
  min-height: 14.5rem;
  padding: 1rem;
  border-radius: var(--radius);
  background: var(--plate);
}

.gauge.is-low { --level: var(--stopping) }
.gauge.is-out { --level: var(--unpowered) }
.gauge p { color: var(--muted-foreground); font-size: 0.8rem }
.gauge ul { display: flex; flex-wrap: wrap; gap: 0.3rem }
.gauge li { padding: 0.05rem 0.45rem; border: 1px solid var(--tone); border-radius: 1rem; font-size: 0.72rem }
.gauge .phase-stopping { background: var(--tone); color: #071a22 }

.cell { position: relative; height: 3.25rem; margin-right: 0.5rem; padding: 3px; border: 2px solid var(--level); border-radius: 0.5rem }
.cell div { height: 100%; border-radius: 0.25rem; background: color-mix(in srgb, var(--level) 45%, transparent) }
.cell strong { position: absolute; inset: 0; display: grid; place-items: center; font-size: 1.35rem }

/* This is the battery's terminal. */
.cell::after {
  content: "";
  position: absolute;
  inset: 30% -0.5rem 30% 100%;
  border-radius: 0 3px 3px 0;
  background: var(--level);
}
