.help { width: min(600px, 100vw - 16px); max-width: none }
dl { display: grid; grid-template-columns: auto 1fr; gap: 12px 16px; margin: 16px 0 }
dt { color: var(--mint); font-weight: 700 }
dd { margin: 0 }
