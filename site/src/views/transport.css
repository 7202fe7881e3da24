.transport { display: flex; flex-wrap: wrap; align-items: center; gap: 4px }
.play { border-radius: 50% }
.clock { width: 4.6rem; font: 600 14px var(--mono); text-align: right; white-space: nowrap }

.counter {
  display: flex;
  align-items: center;
  gap: 6px;
  margin-inline: 12px;
  color: var(--muted-foreground);
}

.counter :global(input) { width: 3rem; padding-inline: 4px; text-align: center }

@media (width < 700px) {
  .transport { display: contents }
  .counter { margin-inline: 0 }
}
