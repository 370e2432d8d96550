.brief, .results { padding: 14px 16px }
h2 { margin: 0 0 4px; font-size: 21px }
p { margin: 0; color: var(--mist) }

.brief { display: flex; flex-direction: column; justify-content: space-between; gap: 8px }
.brief h2 { margin: 0 }
dl { display: flex; justify-content: space-around; gap: 8px; margin: 0 }
dl div { display: flex; flex-direction: column-reverse; align-items: center }
dt { color: var(--mist); font-size: 12px }
dd { margin: 0; font-size: 28px; font-weight: 700; line-height: 1.15; font-variant-numeric: tabular-nums }

.results { display: flex; flex-direction: column }
.results header { display: flex; align-items: center; justify-content: space-between; margin: -4px -6px 4px 0 }
.results h2 { margin: 0; font-size: 18px }
.results p { margin-block: 4px 8px }

/* A reversed column stays scrolled to its end, where the latest heat is. */
.scroller { display: flex; flex-direction: column-reverse; overflow-y: auto }
ol { margin: 0; padding-left: 24px; font-size: 13px }
li { margin: 0; padding-block: 4px; border-bottom: 1px solid var(--rim) }
li:last-child { border: 0; color: var(--mint) }
li::marker { color: var(--mist); font-size: 11px }
.arranged { display: inline-block; padding-inline: 6px; border-radius: 8px; background: var(--lilac); color: var(--deep); font-size: 11px; font-weight: 700; line-height: 16px }

.results .caveat { margin-block: 0 4px; font-size: 12px }

/* A debrief starts from the first heat. */
.from-top { flex-direction: column }
.from-top ol { padding-left: 28px }
.from-top li { padding: 0; color: var(--foam) }
.from-top .later { color: var(--mist) }
.from-top button { display: inline-flex; align-items: center; justify-content: space-between; gap: 6px; width: 100%; height: auto; min-height: 28px; padding: 4px; border-radius: 8px; outline-offset: -2px; cursor: pointer }
.from-top button:hover { background: #ffffff14 }
.from-top button[aria-current="step"] { background: #6ff0cf1f; color: var(--mint) }

.penalty dd { color: var(--coral) }
.announce { border: 1px solid var(--gold); background: #ffd1661a; color: var(--gold); font-weight: 700 }
.announce:hover:not(:disabled) { background: #ffd16633 }

@media (width < 940px) {
  .brief { flex-flow: row wrap; align-items: center; gap: 4px 6px; padding: 10px 14px }
  .brief h2 { position: absolute; clip-path: inset(50%) }
  .brief p { flex-basis: 100%; color: var(--foam) }
  .from-top button { min-height: 36px; scroll-margin-top: var(--stage-room) }
  dl { justify-content: start; gap: 14px }
  dd { font-size: 20px }
  dt { font-size: 11px; white-space: nowrap }
}

@media (forced-colors: active) {
  .from-top button[aria-current="step"] { background: Highlight; color: HighlightText }
}
