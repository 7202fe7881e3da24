.chips { display: flex; flex-wrap: wrap; gap: 4px }

.chips span {
  padding: 1px 7px;
  border-radius: 9px;
  background: color-mix(in srgb, var(--tint) 15%, transparent);
  color: var(--tint);
  font-size: 11px;
}

.presets { display: grid; grid-template-columns: repeat(3, 1fr); gap: 4px }
.presets button { padding-inline: 0 }

.presets [aria-pressed="true"] {
  background: #8f82ff33;
  box-shadow: inset 0 0 0 1px var(--selection);
}

/* It's as tall as the editor that it stands in for, so that scrubbing doesn't shake the panel. */
.vacant {
  place-content: center;
  height: 304px;
  padding: 28px;
  border: 1px dashed var(--line);
  border-radius: var(--radius);
  text-align: center;
}
