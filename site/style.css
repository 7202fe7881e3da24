@import "stet/look";

@palette { color: #7c6cf6 }

:root {
  --font-size: 13px;
  --spacing: 3.5px;
  --radius: 7px;
  --mono: ui-monospace, "SF Mono", Menlo, Consolas, "Liberation Mono", monospace;
  --well: #0c0b12;
  --panel: #17161f;
  --line: #2a2836;
  --selection: #8f82ff;
}

.app {
  display: grid;
  grid-template: auto minmax(0, 1fr) / minmax(0, 1fr);
  height: 100dvh;
  background: var(--panel);
}
