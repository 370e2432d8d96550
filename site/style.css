@import "stet/look";

@palette { color: #1fb5a5 }

:root {
  --radius: 12px;
  --font-heading: "Iowan Old Style", "Palatino Linotype", Palatino, Georgia, serif;
  --foam: #eafcff;
  --mist: #a9ced6;
  --deep: #06283a;
  --rim: #9fe8f026;
  --gold: #ffd166;
  --sky: #7cc4ff;
  --coral: #ff9485;
  --mint: #6ff0cf;
  --lilac: #d3b8ff;
}

html { background: #041c2c }
body { background: none; color: var(--foam) }

.page {
  display: flex;
  flex-direction: column;
  gap: 10px;
  max-width: 1440px;
  min-height: min(100dvh, 980px);
  margin-inline: auto;
  padding: 10px 24px 18px;
  color: var(--foam);
  background: none;
}

main { display: grid; flex: 1 }

.board {
  display: grid;
  min-width: 0;
  margin: 0;
  padding: 0;
  grid-template: "stage brief" auto "diagram results" 1fr / minmax(0, 1fr) 300px;
  gap: 12px;
}

/* This is how much of the window's top the stage can cover, which a heat with the focus is scrolled clear of. */
.board:has(.pinned) { --stage-room: 150px }

.stage { grid-area: stage }
.brief { grid-area: brief }
.diagram { grid-area: diagram }
.results { grid-area: results; contain: size }

.panel { border: 1px solid var(--rim); border-radius: 16px; background: #052638c4 }

h1, h2 { margin: 0; font-family: var(--font-heading) }

dialog { border: 1px solid var(--rim); background: #083247; color: var(--foam) }
dialog h2 { font-size: 28px; outline: none }
dialog p { margin-top: 8px; color: var(--mist) }
dialog kbd { border-color: var(--rim); color: var(--foam) }
.confirm-buttons button:not(.primary) { background: #ffffff1f }

.ghost:hover:not(:disabled) { background: #ffffff1f }
.primary:disabled { background: #ffffff1f; color: var(--foam) }
.primary:not(:disabled) { border-color: transparent; background: var(--mint); color: var(--deep) }

@media (width < 940px) {
  /* A notice lies over the foot of the window, so the page keeps clear of that while one shows. */
  :root { --notice-room: 0px; scroll-padding-bottom: var(--notice-room) }
  :root:has(.toast) { --notice-room: 76px }

  .page { gap: 4px; padding: 6px 8px calc(16px + var(--notice-room)) }
  .board { grid-template: "brief" auto "stage" auto "diagram" 1fr "results" auto / minmax(0, 1fr); gap: 8px }
  .results { contain: none }
}

@media (width < 940px) and (height >= 600px) {
  .board { --stage-room: 240px }
  .board:has(.pinned) { --stage-room: 280px }
}

@media (prefers-reduced-motion: reduce) {
  *, ::before, ::after { animation: none !important; transition: none !important }
}
