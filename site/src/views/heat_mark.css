.heat-mark { flex: none; padding-inline: 6px; border-radius: 8px; color: var(--deep); font-size: 11px; font-weight: 700; line-height: 16px; white-space: nowrap }
.cost { background: var(--coral) }
.saved { background: var(--mint) }
.luck { background: #27505f; color: var(--foam) }
