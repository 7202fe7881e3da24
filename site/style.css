@import "stet/look";

@palette { color: #7c6cf6 }

:root {
  --font-size: 13px;
  --spacing: 3.5px;
  --radius: 7px;
  --mono: ui-monospace, "SF Mono", Menlo, Consolas, "Liberation Mono", monospace;
  --well: #0c0b12;
  --panel: #17161f;
  --field: #1f1e2a;
  --line: #2a2836;
  --selection: #8f82ff;
  --earlier: #ff7a9c;
  --later: #35c3f2;
  --playhead: #ff6b8b;
}

.app {
  display: grid;
  grid-template: auto minmax(0, 1fr) / minmax(0, 1fr);
  height: 100dvh;
  background: var(--panel);
}

main h2 {
  margin: 0;
  color: var(--muted-foreground);
  font-size: 11px;
  font-weight: 650;
  letter-spacing: 0.07em;
  text-transform: uppercase;
}

.hint { margin: 0; color: var(--muted-foreground); font-size: 12px; line-height: 1.4 }

/* Each property has one color, wherever it's shown. */
.tint-all { --tint: #aca2ff }
.tint-x { --tint: #ff9b7a }
.tint-y { --tint: #5fdcae }
.tint-scale { --tint: #ffd166 }
.tint-opacity { --tint: #6cc3ff }

main :is(input:not([type="checkbox"]), select) {
  border-color: var(--line);
  background-color: var(--field);
}

/* A field that has its label inside its border. */
.field {
  display: flex;
  align-items: center;
  gap: 6px;
  height: 30px;
  padding: 0 8px;
  border: 1px solid var(--line);
  border-radius: var(--radius);
  background: var(--field);
  color: var(--muted-foreground);
}

.field, .field label { font-size: 12px; font-weight: 400 }
.field:has(:is(input, select):focus) { border-color: var(--selection) }
.field:has(:invalid) { border-color: var(--playhead) }

main .field input {
  flex: 1;
  width: 0;
  min-width: 0;
  height: 100%;
  min-height: 0;
  padding: 0;
  border: 0;
  border-radius: 0;
  outline: none;
  appearance: textfield;
  background: none;
  box-shadow: none;
  color: var(--foreground);
  font-size: 13px;
  text-align: right;
}

.field input::-webkit-inner-spin-button { display: none }
