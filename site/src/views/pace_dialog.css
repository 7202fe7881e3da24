/* It hangs from the top, so that the fields hold still when a refusal replaces the preview. */
.pace {
  --top: max(16px, 50dvh - 320px);
  max-height: calc(100dvh - var(--top) - 16px);
  margin-top: var(--top);
}

.pair { display: grid; grid-template-columns: 1fr 1fr; gap: 10px }
form { margin-top: 14px }
p { margin: 0 }
