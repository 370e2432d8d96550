@import "stet/look";

@palette { color: #1fb5a5 }

:root {
  --radius: 12px;
  --font-heading: "Iowan Old Style", "Palatino Linotype", Palatino, Georgia, serif;
  --foam: #eafcff;
  --mist: #a9ced6;
  --deep: #06283a;
  --rim: #9fe8f026;
  --gold: #ffd166;
  --sky: #7cc4ff;
  --coral: #ff9485;
  --mint: #6ff0cf;
}

html { background: #041c2c }
body { background: none; color: var(--foam) }

.page { max-width: 1400px; margin-inline: auto; padding: 12px 24px 24px; color: var(--foam); background: none }

@media (prefers-reduced-motion: reduce) {
  *, ::before, ::after { animation: none !important; transition: none !important }
}
