.handoff {
  display: grid;
  grid-template: auto minmax(0, 1fr) / minmax(0, 1fr);
  height: 100%;
  padding: 0 12px 8px;
}

header { display: flex; flex-wrap: wrap; align-items: center; gap: 6px; padding: 7px 0 }
header p { flex: 1 0 auto; margin: 0; color: var(--muted-foreground) }
.moves { max-height: 100%; font-size: 13px }
.moves :global(:is(td, th)) { max-width: none; height: 28px; padding: 2px 8px }

/* Duration is set to the right and Easing to the left, so the usual padding runs them together. */
.moves :global(:is(td, th):last-child) { padding-left: 40px }

.moves :global(table) { table-layout: auto }
.moves :global(tr) { --row-background: var(--panel) }
.property { color: var(--tint) }
.curve { font: 11.5px var(--mono) }
.source { height: 100%; padding: 0 12px 8px; overflow-y: auto }
