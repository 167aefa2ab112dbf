/* This width matches `narrow_screen` in workbench.stet. */
@media screen and (max-width: 900px) {
  .app { height: auto; min-height: 100dvh }
  .app > main { display: grid; grid-template-columns: minmax(0, 1fr) }
  .outline { height: auto }
  .outline-rows { flex: none }
  .panel { min-height: 0 }
  .details-sheet .panel { padding: 0; background: none }

  .masthead { gap: 0.25rem 0.5rem }
  .masthead hgroup { flex: 1 }
  .masthead [role=tablist] { order: 1; flex-basis: 100%; margin: 0 }
  .tools { gap: 0 }

  .sheet { margin: 0; padding: 1rem; border-radius: 0 }
  .drill { grid-template-columns: minmax(0, 1fr) }
  .drill .stopwatch { flex-basis: 100% }
  .gauges { grid-template-columns: repeat(auto-fill, minmax(10rem, 1fr)) }
}

@media screen and (max-width: 600px) {
  .outline { --names-width: 13.25rem; font-size: 0.85rem }
  .figures { right: 0.5rem; grid-template-columns: 0 3rem 1fr; gap: 0.3rem }
  .figures > :first-child { visibility: hidden; white-space: nowrap }
  /* A row has room for two lines of words, so their tag takes the track's margins too. */
  .tags:has(.in-words) { min-width: calc(100% + 0.5rem); padding-left: 0 }
  .gain.in-words { padding-inline: 0.1rem; border-radius: 0.4rem; font-size: 0.65rem; letter-spacing: -0.02em; line-height: 0.75rem; text-align: center; white-space: normal }
  .toolbar { gap: 0.25rem; padding-inline: 0.5rem }
  .toolbar button { gap: 0.15rem; padding-inline: 0.4rem }
  .sheet td { padding-block: 0.15rem }
  .effects { grid-template-columns: 1fr; justify-items: start }
  .axis > :nth-child(even) { display: none }
}
