.pace-chart { display: flex; flex: 1; flex-direction: column; gap: 12px; margin: 0 }
.plot { position: relative; flex: 1; min-height: 48px; margin: 8px 6px 0 46px }
svg { position: absolute; inset: 0; width: 100%; height: 100%; overflow: visible }

path { fill: none; stroke-linecap: round; stroke-linejoin: round; vector-effect: non-scaling-stroke }
.par { stroke: var(--mist); stroke-dasharray: 2 5 }
.now { stroke: #cffcff44 }
.line { stroke: var(--mint); stroke-width: 2.5 }
.dot { stroke: var(--foam); stroke-width: 9 }

.tick { position: absolute; right: calc(100% + 9px); translate: 0 -50%; color: var(--mist); font-size: 11px; white-space: nowrap }
figcaption { margin: 0; color: var(--mist); font-size: 12px; line-height: 1.3 }

@media (width < 940px) {
  .pace-chart { flex-basis: 100% }
}

@media (forced-colors: active) {
  .par, .now, .line, .dot { stroke: CanvasText }
}
