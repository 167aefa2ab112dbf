@import "stet/look";
@import "./styles/frame.css";
@import "./styles/outline.css";
@import "./styles/panel.css";
@import "./styles/sheets.css";
@import "./styles/drill.css";
@import "./styles/narrow.css";

@palette { color: #0f6f86; gray: cool }

:root {
  --ground: color-mix(in srgb, var(--primary) 4%, var(--background));
  --running: light-dark(#2b93a8, #3aa7bd);
  --stopping: light-dark(#f0a020, #f7b955);
  --unpowered: light-dark(#cf2f35, #ff7b76);
  --charged: light-dark(#2f9461, #5bcf93);
}

.is-danger { --tone: var(--unpowered) }
.is-warning { --tone: light-dark(#b06c00, #f7b955) }
.is-note { --tone: var(--muted-foreground) }
.severity-icon { color: var(--tone) }
