ul {
  display: grid;
  grid-template-columns: 6rem 1fr minmax(4rem, auto);
  gap: 6px 8px;
  max-height: 14.6em;
  margin: 0;
  padding: 12px;
  overflow-y: auto;
  border-radius: var(--radius);
  background: var(--well);
}

li { display: grid; grid-column: 1 / -1; grid-template-columns: subgrid; align-items: center; margin: 0 }
li span { overflow: hidden; text-overflow: ellipsis; white-space: nowrap }

.bar {
  min-width: 8px;
  height: 8px;
  border-radius: 4px;
  background: var(--selection);
  transition: margin 0.15s, width 0.15s;
}

.delay { color: var(--muted-foreground); font: 12px var(--mono); text-align: right }
