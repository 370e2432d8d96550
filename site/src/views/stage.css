.stage { --course-height: 168px; display: flex; flex-direction: column; min-width: 0; overflow: hidden }
.bar { --pearl: 20px; display: flex; align-items: center; gap: 8px; min-height: 52px; padding: 6px 12px 6px 16px }
.bar button { flex: none }
.primary { min-width: 104px; font-weight: 700 }
#message { flex: 1; margin: 0; font-size: 15px; line-height: 1.3 }
.bar .golden:not(:disabled) { background: var(--gold) }
.stage:focus-visible { outline: none }

.stage.practice { border-color: var(--lilac) }
.arrange { border: 1px solid var(--lilac); background: #d3b8ff1a; color: var(--lilac); font-weight: 700 }
.arrange:hover:not(:disabled) { background: #d3b8ff33 }
.practice-label { display: flex; align-items: center; justify-content: space-between; gap: 8px; padding: 3px 12px 3px 16px; background: var(--lilac); color: var(--deep) }
.practice-label p { margin: 0; font-size: 14px }
.practice-label button { flex: none; min-height: 32px; border: 0; background: var(--deep); color: var(--foam); outline-color: var(--deep); outline-offset: 1px }

/* A practice's four buttons take about the room of the usual three, so the stage is no taller. */
@media (width < 1200px) {
  .bar:has(.arrange) button { min-width: 0; padding-inline: 8px }
  .bar:has(.arrange) .arrange { width: 6.6em; padding: 0 6px; font-size: 13px; line-height: 1.1; white-space: normal }
  .bar:has(.arrange) .primary { padding-inline: 12px }
}

@media (width < 640px) {
  .practice-label { padding-inline: 10px }
  .aside { display: none }
  .stage { --course-height: 128px }
  .bar { --pearl: 14px; flex-wrap: wrap; justify-content: end; gap: 2px 6px; padding: 6px 10px }
  .bar button { min-height: 38px }
  #message { display: flex; flex: 1 0 calc(100% - 58px); align-items: center; min-height: 2.6em; font-size: 13px }
}

/* In any window, a debrief's controls and a practice's label stay in sight at the stage's foot. */
.stage.pinned { position: sticky; top: calc(-1 * var(--course-height)); z-index: 2; background: var(--deep) }

/* The course stays in sight while the diagram scrolls under it. */
@media (width < 940px) and (height >= 600px) {
  .stage, .stage.pinned { position: sticky; top: 0; z-index: 2; background: var(--deep) }
}

/* The swimmer with the focus comes first, whether it's on the course or in the diagram. */
.stage.pinned:has(:global(.course :focus-visible), :global(.podium :focus-visible)) { top: 0 }
#stage.loose { position: static }
