.rebuttal { width: min(820px, 100vw - 16px); max-width: none }
h2 { color: var(--coral) }
.practice-tag { float: right; padding: 2px 10px; border-radius: 10px; background: var(--lilac); color: var(--deep); font-size: 14px; font-weight: 700 }
#objection { margin: 4px 0 0; color: var(--foam); font-size: 16px }

.ranking {
  display: grid;
  grid-template-columns: repeat(auto-fill, minmax(min(84px, 21%), 1fr));
  gap: 12px 6px;
  margin: 18px 0;
  padding: 0;
  list-style: none;
}

li {
  position: relative;
  display: flex;
  flex-direction: column;
  align-items: center;
  margin: 0;
  padding: 4px 0 10px;
  border: 2px solid transparent;
  border-radius: 12px;
  background: #ffffff0d;
  transition: opacity 0.2s;
  animation: line-up 0.4s ease-out calc(var(--place) * 25ms) backwards;
}

.place { color: var(--mist); font-size: 12px; font-weight: 700 }
.name { font-size: 13px; font-weight: 600 }
.wanted { background: #ffd16626 }
.wanted .place { color: var(--gold) }
.wrong { border-color: var(--coral) }
.checking li:not(.spotlit) { opacity: 0.25 }
.spotlit { border-color: var(--mint) }

.called {
  position: absolute;
  bottom: -9px;
  padding-inline: 5px;
  border-radius: 8px;
  background: var(--mist);
  color: var(--deep);
  font-size: 11px;
  font-weight: 700;
  line-height: 16px;
  white-space: nowrap;
}

.wrong .called { background: var(--coral) }

.checks { display: flex; flex-wrap: wrap; align-items: center; gap: 6px; color: var(--mist) }
.checks button { background: #ffffff1f }
.checks [aria-pressed="true"] { background: var(--mint); color: var(--deep) }
#checked { min-height: 1.5em; margin-left: 6px; color: var(--mint) }

footer { position: sticky; bottom: -24px; padding-block: 10px 16px; margin-block: 6px -16px; background: inherit; display: flex; align-items: center; justify-content: space-between; gap: 12px; color: var(--mist) }

@keyframes line-up {
  from { translate: 24px; opacity: 0 }
}

/* Forced colors would give every place the same border. */
@media (forced-colors: active) {
  li { border-color: Canvas }
  .wanted { outline: 2px solid CanvasText }
  .wrong { border: 2px dashed CanvasText }
  .spotlit { border-color: Highlight }
}
