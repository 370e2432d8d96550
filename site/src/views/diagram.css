.diagram { display: flex; flex-direction: column; min-width: 0; padding: 10px 12px }

.legend { display: flex; justify-content: space-between; gap: 12px; padding: 0 6px 4px; color: var(--mist); font-size: 12px }
.fast-end, .slow-end { font-weight: 600; white-space: nowrap }
.fast-end { color: var(--coral) }
.fast-end::before { content: "← " }
.slow-end { color: var(--sky) }
.slow-end::after { content: " →" }

#dossier { margin: 4px 0 0; color: var(--mist); font-size: 13px; text-align: center }
.for-touch { display: none }

@media (pointer: coarse) {
  .for-mouse { display: none }
  .for-touch { display: inline }
}

/* The padding has room for a name that's wider than its column. */
.scroller { display: grid; flex: 1; overflow: auto hidden; margin-inline: -4px; padding: 0 4px 10px }

.water {
  container-type: size;
  position: relative;
  min-width: calc(var(--columns) * 44px);
  min-height: calc(var(--rows) * 58px);
}

.bench {
  position: absolute;
  inset: calc(var(--across) + 4px) 0 -10px;
  border-radius: 10px;
  background: #e8d5a012;
  transition: inset 0.7s;
}

/* The lines wait for the swimmers to reach their new spots. */
.links { position: absolute; inset: 0; width: 100%; height: 100%; animation: appear 0.4s 0.55s backwards }
.links path { fill: none; stroke: #8fd3d688; stroke-width: 2; vector-effect: non-scaling-stroke }

.links .ahead { stroke: var(--coral); stroke-width: 3 }
.links .behind { stroke: var(--sky); stroke-width: 3 }

@keyframes appear {
  from { opacity: 0 }
}

/* The swimmers are as large as the rows and columns leave room for. */
.token {
  --disc: clamp(28px, min(max(62cqh / var(--rows), 37px), 62cqw / var(--columns)), 72px);
  --portrait: calc(var(--disc) * 1.2);
  --ring: #5fa9b5;
  position: absolute;
  left: var(--along);
  top: var(--across);
  width: var(--disc);
  height: var(--disc);
  min-height: 0;
  padding: 0;
  border-radius: 50%;
  translate: -50% -50%;
  cursor: pointer;
  transition: left 0.7s ease-in-out, top 0.7s ease-in-out;
}

.disc {
  position: absolute;
  inset: 0;
  display: flex;
  align-items: center;
  justify-content: center;
  border-radius: 50%;
  background: radial-gradient(circle at 35% 25%, #1a5d70, #0b3a4e);
  box-shadow: 0 0 0 1.5px var(--ring);
  transition: box-shadow 0.15s, scale 0.15s;
}

.name {
  position: absolute;
  top: calc(100% + 2px);
  left: 50%;
  translate: -50%;
  padding-inline: 4px;
  border-radius: 7px;
  font-size: clamp(11px, var(--disc) / 3.4, 14px);
  font-weight: 600;
  line-height: 1.2;
  white-space: nowrap;
  text-shadow: 0 0 3px var(--deep), 0 0 3px var(--deep);
}

.count {
  display: inline-block;
  min-width: 16px;
  padding-inline: 3px;
  border-radius: 8px;
  color: var(--deep);
  font-size: 11px;
  font-weight: 700;
  line-height: 16px;
  text-align: center;
}

.count.faster { background: var(--coral) }
.count.slower { background: var(--sky) }
.token .count { position: absolute; top: -5px }
.token .count.faster { right: calc(50% + var(--disc) / 7) }
.token .count.slower { left: calc(50% + var(--disc) / 7) }

.token.out { --ring: #35606e; color: #8fb0b9 }
.token.out .disc { background: #0a3042 }
.token.out :global(.portrait) { filter: grayscale(0.85); opacity: 0.45 }
.token.out .count { background: #27505f; color: #c3dbe1 }

.token.ran .disc { background: #14756f; box-shadow: 0 0 0 3px var(--mint) }
.token.ahead .disc { box-shadow: 0 0 0 3px var(--coral) }
.token.behind .disc { box-shadow: 0 0 0 3px var(--sky) }

.token:hover { --fins: running }
.token:hover .disc { scale: 1.08 }
.token[aria-pressed="true"] { --fins: running }
.token[aria-pressed="true"] .disc { background: #14756f; box-shadow: 0 0 0 3px var(--mint), 0 0 16px var(--mint) }
.token[aria-pressed="true"] .name { background: var(--mint); color: var(--deep); text-shadow: none }
.token.ran .name { background: var(--mint); color: var(--deep); text-shadow: none }
.token.advised .disc { outline: 2.5px dashed var(--gold); outline-offset: 4px }
.token.advised:not(.ran) .name { background: var(--deep); color: var(--gold) }
.token.named .disc { background: #6d6a3a; box-shadow: 0 0 0 3px var(--gold), 0 0 16px var(--gold) }
.token.named .name { background: var(--gold); color: var(--deep); text-shadow: none }

/* Scrolling to a swimmer takes in its name, and it doesn't then glide out of sight. */
.token { scroll-margin: 8px 16px 20px }
.token:focus-visible { transition: none }

/* On a phone the diagram is turned on its side, with the fastest at the top. */
@media (width < 640px) {
  .diagram { padding-inline: 4px }
  .legend { justify-content: center; text-align: center }
  .fast-end::before { content: "↑ " }
  .slow-end { display: none }
  .scroller { flex: none; padding-top: 4px }
  #dossier { position: sticky; bottom: 0; box-sizing: content-box; min-height: 3em; padding-bottom: var(--notice-room); border-radius: 10px; background: var(--deep) }
  #dossier.loose { position: static }
  .water { min-width: calc(var(--rows) * 44px); min-height: 0; height: calc(var(--columns) * 66px) }
  .links g { transform: matrix(0, 1, 1, 0, 0, 0) }
  .bench { inset: 0 0 -10px var(--across) }

  .token {
    --disc: clamp(30px, min(62cqh / var(--columns), 68cqw / var(--rows)), 72px);
    left: var(--across);
    top: var(--along);
  }
}

/* Forced colors drop shadows and fills, and leave the lines alone. So the rings become borders. */
@media (forced-colors: active) {
  .links path { stroke: CanvasText }
  .links :is(.ahead, .behind) { stroke: Highlight; stroke-width: 5 }
  .count { forced-color-adjust: none }
  .disc { background: Canvas }
  .token:focus-visible { outline: 2px solid CanvasText; outline-offset: 8px }
  .token.out { border-color: Canvas }
  .token:is(.ran, .named, .ahead, .behind) .disc { inset: -4px; border: 3px solid CanvasText }
  .token.ahead .disc { border: 4px solid Highlight }
  .token.behind .disc { border: 4px double Highlight }
  .token.ran.advised .disc { outline-offset: 2px }
  .token:is(.ran, .named) .name { forced-color-adjust: none; background: CanvasText; color: Canvas }
}
