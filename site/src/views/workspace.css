.compact {
  display: grid;
  grid-template: min(64vw, 45%) minmax(0, 1fr) / minmax(0, 1fr);
  height: 100%;
}

.panels { display: grid; grid-template: minmax(0, 1fr) auto / minmax(0, 1fr) }
.panel { margin: 0; padding: 0; overflow-y: auto }
.panel > :global(*) { min-height: 320px }

.switcher {
  justify-content: space-evenly;
  margin: 0;
  border-top: 1px solid var(--line);
  background: var(--well);
}

@media (orientation: landscape) {
  .compact { grid-template: minmax(0, 1fr) / repeat(2, minmax(0, 1fr)) }
}
