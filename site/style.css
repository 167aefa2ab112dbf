@import "stet/look";
@import "./styles/outline.css";

@palette { color: #0f6f86; gray: cool }

:root {
  --running: light-dark(#2b93a8, #3aa7bd);
  --stopping: light-dark(#f0a020, #f7b955);
  --unpowered: light-dark(#cf2f35, #ff7b76);
  --charged: light-dark(#2f9461, #5bcf93);
}

.app {
  display: flex;
  flex-direction: column;
  height: 100dvh;
}

.app > main {
  flex: 1;
  min-height: 0;
}
