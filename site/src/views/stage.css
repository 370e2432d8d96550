.stage { --course-height: 168px; display: flex; flex-direction: column; min-width: 0; overflow: hidden }
.bar { --pearl: 20px; display: flex; align-items: center; gap: 8px; min-height: 52px; padding: 6px 12px 6px 16px }
.bar button { flex: none }
.primary { min-width: 104px; font-weight: 700 }
#message { flex: 1; margin: 0; font-size: 15px; line-height: 1.3 }
.bar .golden:not(:disabled) { background: var(--gold) }
.stage:focus-visible { outline: none }
