/* The masthead, the verdict and the space under them. */
.app {
  display: flex;
  flex-direction: column;
  height: 100dvh;
}

.app > main {
  flex: 1;
  min-height: 0;
}

.masthead {
  display: flex;
  flex-wrap: wrap;
  align-items: center;
  gap: 0.25rem 0.75rem;
  padding: 0.55rem 1rem;
  background: #0c2733;
  color: var(--foreground);
}

.masthead .logo { width: 1.9rem; height: 1.9rem; color: var(--stopping) }
.masthead hgroup { display: block; min-width: 0; max-width: 16rem }
.masthead h1 { margin: 0; font-size: 1.05rem; line-height: 1.2 }
.masthead hgroup p { margin: 0; overflow: hidden; font-size: 0.8rem; text-overflow: ellipsis; white-space: nowrap }

.verdict {
  display: flex;
  align-items: center;
  gap: 0.5rem;
  margin: 0;
  padding: 0.55rem 1rem;
  border-bottom: 1px solid var(--border);
  background: color-mix(in srgb, var(--tone) 11%, var(--card));
  font-weight: 600;
}

.verdict.is-note { --tone: var(--charged) }
.verdict svg { flex: none; color: var(--tone) }

.tools { display: flex; align-items: center; gap: 0.15rem; margin-left: auto }

.masthead [role=tablist] { margin: 0 0 0 1.5rem; border: 0; box-shadow: none }
.app > main > [role=tabpanel] { height: 100%; margin: 0; padding: 0; overflow: auto; background: var(--ground) }

.help { width: 38rem }
.help h2 { outline: none }
