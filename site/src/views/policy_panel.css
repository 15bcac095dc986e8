fieldset { display: grid; flex: 1; align-content: space-between; gap: 0.5rem; min-width: 0; margin: 0; padding: 0; border: 0 }
.setting { display: grid; gap: 0.2rem }
.setting p { display: flex; justify-content: space-between; margin: 0; font-size: 0.85rem }
.setting b { color: var(--lamp); font-variant-numeric: tabular-nums }
input { width: 100%; height: 1.25rem; min-height: 0; margin: 0 }
.segmented { display: flex; width: 100% }
.segmented button { flex: 1 1 auto; font-size: 0.85rem }
