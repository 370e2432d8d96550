.next-heats {
  --portrait: 58px;
  display: grid;
  flex: 1;
  grid-auto-rows: 1fr;
  min-height: var(--course-height);
  background: linear-gradient(90deg, #17899255, #0d5a6c55);
}

.next-heat { display: flex; align-items: center; gap: 0 12px; padding-inline: 16px }
.next-heat + .next-heat { border-top: 1px solid var(--rim) }
.next-heat p { display: flex; align-items: center; gap: 8px; min-width: 230px; margin: 0; font-size: 14px }

ul { display: grid; flex: 1; grid-template-columns: repeat(5, minmax(0, 100px)); margin: 0; padding: 0; list-style: none }
li { display: flex; flex-direction: column; align-items: center; margin: 0 }
.name { font-size: 13px; font-weight: 600; line-height: 1.2 }

/* These are the key to the rings in the diagram. */
.ring { flex: none; width: 16px; height: 16px; border-radius: 50% }
.ring.ran { border: 3px solid var(--mint) }
.ring.advised { border: 2px dashed var(--gold) }

.step-controls { display: flex; align-items: center; gap: 8px; min-height: 52px; padding: 6px 12px }
.primary { font-weight: 700 }
.stepper { display: flex; align-items: center; gap: 8px; margin-right: auto }
.stepper button { flex: none; width: 48px; background: #ffffff1f }
.stepper p { min-width: 190px; margin: 0; font-size: 15px; font-variant-numeric: tabular-nums; text-align: center; white-space: nowrap }

@media (width < 640px) {
  .next-heats { --portrait: 34px }
  .next-heat { flex-direction: column; align-items: stretch; justify-content: center; padding-inline: 10px }
  .next-heat p { font-size: 12px; line-height: 18px }
  ul { flex: none }
  .name { font-size: 11px }
  .ring { width: 14px; height: 14px }

  .step-controls { flex-wrap: wrap; justify-content: space-between; gap: 4px; padding: 6px 10px }
  .step-controls button { min-height: 38px }
  .stepper { flex-basis: 100%; justify-content: space-between; gap: 0 }
  .stepper button { width: 44px }
  .stepper p { min-width: 0; font-size: 14px; line-height: 1.2; white-space: normal }
}
