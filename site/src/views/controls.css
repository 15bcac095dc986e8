.setting { display: grid; gap: 0.2rem }
.setting p { display: flex; justify-content: space-between; gap: 0.5rem; margin: 0; font-size: 0.85rem }
.setting b { color: var(--lamp); font-variant-numeric: tabular-nums; white-space: nowrap }
.slider { width: 100%; height: 1.25rem; min-height: 0; margin: 0 }
.segmented { display: flex; width: 100% }
