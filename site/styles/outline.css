/* The outline's rows, and the timeline that's drawn across them. */
.outline {
  --names-width: 17.5rem;
  display: flex;
  flex-direction: column;
  height: 100%;
  background: var(--card);
}

.toolbar { display: flex; flex-wrap: wrap; align-items: center; gap: 0.5rem; padding: 0.65rem 1rem }
.toolbar select { width: auto; min-height: 0; height: 1.8rem; margin-left: auto; padding-block: 0; font-size: 0.8rem }

.outline-head {
  position: relative;
  padding: 0.4rem 1rem;
  border-bottom: 1px solid var(--border);
  color: var(--muted-foreground);
  font-size: 0.75rem;
}

.outline-rows { flex: 1; min-height: 0 }
.outline-rows [role=treeitem] { position: relative; padding-right: calc(100% - var(--names-width)) }

/* The axis leaves room for the rows' scroll bar, so that the two stay in line. */
.outline-head, .outline-rows { overflow-y: auto; scrollbar-gutter: stable }

.item { display: inline-flex; align-items: center; gap: 0.4rem; max-width: 100%; vertical-align: middle }
.item-icon { flex: none; color: var(--muted-foreground) }
.item-name { overflow: hidden; text-overflow: ellipsis; white-space: nowrap }
.flag { z-index: 1; display: flex }
.is-battery { font-weight: 600 }
.is-battery .item-icon { color: var(--charged) }

/* These line up down the page, however deeply their rows are indented. */
.figures {
  position: absolute;
  inset: 0 1rem 0 var(--names-width);
  display: grid;
  grid-template-columns: 3.75rem 3.5rem 1fr;
  gap: 0.6rem;
  align-items: center;
  text-align: end;
  font-variant-numeric: tabular-nums;
}

.watts { color: var(--muted-foreground); font-size: 0.8rem }
.stop-time { font-weight: 600 }

.axis, .track, .tags { grid-area: 1 / 3 }
.axis, .track { position: relative; align-self: stretch }
.axis > span { position: absolute; bottom: 0; padding: 0 0.3rem 0.4rem; border-left: 1px solid var(--border) }
.track { background-image: linear-gradient(to right, var(--border) 1px, transparent 1px) }

.bar { position: absolute; top: 28%; height: 44%; min-width: 2px }

@media (prefers-reduced-motion: no-preference) {
  .bar { transition: left 0.25s, width 0.25s }
}

.running { background: var(--running) }
.stopping { background: var(--stopping) }
.charged { background: color-mix(in srgb, var(--charged) 35%, transparent) }

.unpowered {
  background: repeating-linear-gradient(135deg, var(--unpowered) 0 2px, transparent 2px 5px);
  box-shadow: inset 0 0 0 1px var(--unpowered);
}

.unattended { border-left: 2px dotted var(--foreground) }
.track .unattended { position: absolute; inset-block: 0; opacity: 0.7 }

.charge { position: absolute; inset: 12% 0 auto; width: 100%; height: 80%; overflow: visible }

.charge polygon {
  fill: color-mix(in srgb, var(--charged) 28%, transparent);
  stroke: var(--charged);
  vector-effect: non-scaling-stroke;
}

.tags { z-index: 1; display: flex; gap: 0.25rem; width: 0; min-width: 100%; padding-left: 0.3rem; overflow: hidden }

.tags.at-end { justify-content: safe flex-end }

.gain, .tie {
  padding: 0 0.45rem;
  border: 1px solid;
  border-radius: 1rem;
  background: var(--card);
  font-size: 0.72rem;
  line-height: 1.05rem;
  white-space: nowrap;
}

.tie { max-width: 38%; overflow: hidden; text-overflow: ellipsis }
.gain { color: light-dark(#17703f, #5bcf93); font-weight: 600 }
.gain.in-words { overflow: hidden; text-overflow: ellipsis }
.gain.is-loss { color: light-dark(#945a00, #f7b955) }

.legend {
  display: flex;
  flex-wrap: wrap;
  gap: 0.25rem 1.1rem;
  margin: 0;
  padding: 0.5rem 1rem;
  border-top: 1px solid var(--border);
  color: var(--muted-foreground);
  font-size: 0.75rem;
}

.legend li { display: flex; align-items: center; gap: 0.4rem; margin: 0 }
.legend i { width: 1.1rem; height: 0.7rem }
.legend .unattended { width: 0; height: 1rem }
