.course {
  --portrait: 54px;
  --line: 36px;
  position: relative;
  display: flex;
  flex: 1;
  flex-direction: column;
  min-height: var(--course-height);
  padding-block: 6px;
  background: linear-gradient(90deg, #17899299, #0d5a6c88);
}

/* A rope of kelp runs along each side of a lane. */
.lane { position: relative; display: flex; flex: 1; align-items: center; justify-content: end }
.lane::after, .finish-line + .lane::before {
  content: "";
  position: absolute;
  inset: auto 0 -6px;
  height: 12px;
  background: url(./kelp-rope.svg) repeat-x;
  opacity: 0.6;
}
.finish-line + .lane::before { inset: -6px 0 auto }

.finish-line {
  position: absolute;
  inset: 0 auto 0 calc(var(--line) - 14px);
  width: 14px;
  background: repeating-conic-gradient(#f4fbf7 0 25%, #0b3a4e 0 50%) 0 0 / 14px 14px;
  opacity: 0.8;
}

.lane-number { position: absolute; right: 10px; color: var(--mist); font-size: 11px; font-weight: 700 }
.stall { width: 46px; height: 16px; margin-right: 30px; border: 1.5px dashed #cffcff66; border-radius: 8px }

.starter, .racer { --fins: running; position: absolute; z-index: 1; display: flex; align-items: center; gap: 8px }
.starter { right: 26px; width: auto; height: 100%; min-height: 0; padding: 0; scroll-margin-block: 16px; cursor: pointer; animation: arrive 0.25s ease-out }
.starter:hover .name { text-decoration: line-through }
.name, .placing { font-size: 13px; font-weight: 600; white-space: nowrap }

.racer { left: calc(var(--line) + var(--place) * 11%) }
.placing { animation: appear 0.3s }
.placing b { padding: 1px 6px; border-radius: 8px; background: var(--foam); color: var(--deep) }
.course:not(.racing) .racer { --fins: paused }

.racing .racer { animation: swim 2.4s var(--easing) }
.racing .racer :global(.portrait) { animation: wiggle 0.22s ease-in-out infinite alternate }
.racing .racer::after {
  content: "";
  width: 60px;
  height: 10px;
  background: radial-gradient(circle, #0000 2px, #dffcffaa 2.5px 3px, #0000 3.5px) 0 0 / 12px 10px;
  mask: linear-gradient(90deg, #000, #0000);
}
.easing-0 { --easing: cubic-bezier(0.2, 0.35, 0.6, 0.7) }
.easing-1 { --easing: cubic-bezier(0.45, 0.2, 0.7, 0.6) }
.easing-2 { --easing: cubic-bezier(0.3, 0.6, 0.7, 0.45) }
.easing-3 { --easing: cubic-bezier(0.5, 0.15, 0.5, 0.75) }

@keyframes swim {
  from { left: calc(100% - 26px - var(--portrait)) }
}

@keyframes wiggle {
  from { translate: 0 -2px; rotate: -3deg }
  to { translate: 0 2px; rotate: 3deg }
}

@keyframes arrive {
  from { translate: 30px; opacity: 0 }
}

@keyframes appear {
  from { opacity: 0 }
}

@media (width < 640px) {
  .course { --portrait: 40px; --line: 24px }
  .name, .placing { font-size: 12px }
}
