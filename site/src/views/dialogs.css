.help { width: min(720px, 100vw - 24px); max-width: none }
header { display: flex; align-items: center; justify-content: space-between }
h2 { margin: 0 }

ul {
  display: grid;
  gap: 4px;
  margin: 12px 0;
  padding: 0 0 14px 18px;
  border-bottom: 1px solid var(--line);
}

@media (width >= 700px) {
  .keys { display: block; columns: 2; column-gap: 32px }
  .keys > :global(*) { break-inside: avoid }
}
