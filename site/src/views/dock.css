.dock { display: grid; grid-template: auto minmax(0, 1fr) / minmax(0, 1fr); height: 100% }

header {
  display: flex;
  flex-wrap: wrap;
  align-items: center;
  justify-content: space-between;
  gap: 4px 12px;
  padding: 5px 12px;
  border-bottom: 1px solid var(--line);
}

header :global([role="tablist"]) { margin: 0 0 -6px; border: 0; box-shadow: none }
.panel { margin: 0; padding: 0 }

@media (width < 700px) {
  header { column-gap: 2px }
}
