aside { height: 100%; overflow-y: auto }
section { display: grid; grid-template-columns: minmax(0, 1fr); gap: 8px; padding: 12px 14px }
section + section { border-top: 1px solid var(--line) }
.identity, .properties { display: grid; grid-template-columns: repeat(2, minmax(0, 1fr)); gap: 6px }
.identity label { gap: 4px; color: var(--muted-foreground); font-size: 12px; font-weight: 400 }

.identity select, .identity :global(input) {
  width: 100%;
  min-width: 0;
  color: var(--foreground);
  font-size: 13px;
  text-overflow: ellipsis;
}

.properties .field { gap: 3px }
.properties label { color: var(--tint) }
.unit { font-size: 11px }

.diamond {
  display: grid;
  flex: none;
  place-content: center;
  width: 24px;
  height: 28px;
  margin-inline: -2px -7px;
  padding: 0;
  background: none;
}

.diamond::before {
  content: "";
  width: 9px;
  height: 9px;
  border: 1.5px solid var(--muted-foreground);
  border-radius: 2px;
  rotate: 45deg;
}

.diamond:hover::before { scale: 1.2 }
.animated .diamond::before { border-color: var(--tint) }
.diamond[aria-pressed="true"]::before { background: var(--tint) }

ol { display: grid; gap: 12px; margin: 4px 0; padding-left: 20px; color: var(--muted-foreground) }
strong { color: var(--foreground) }
