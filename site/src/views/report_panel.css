.verdict { margin: 0; font-size: 1.05rem }
.sides { display: grid; grid-template-columns: minmax(0, 2fr) minmax(0, 3fr); gap: 1.25rem 2.5rem }
.side { display: flex; flex-direction: column; gap: 0.6rem }
.side > small { margin-top: auto; font-size: 0.78rem; color: var(--muted-foreground) }
h3 { margin: 0; font-family: var(--font-sans); font-size: 0.9rem; color: var(--lamp) }
.side > header { display: flex; flex-wrap: wrap; align-items: baseline; justify-content: space-between; gap: 0.2rem 1rem }
.backup-time { margin: 0; font-size: 0.85rem; color: var(--muted-foreground) }
.backup-time b { color: var(--foreground); font-variant-numeric: tabular-nums }

.figures { display: flex; justify-content: space-between; gap: 0.5rem; margin: 0 }
dt { font-size: 0.78rem; font-weight: 400; color: var(--muted-foreground) }
dd { margin: 0; font-size: 1.35rem; font-variant-numeric: tabular-nums; white-space: nowrap }

.bars { position: relative; display: flex; flex: 1; align-items: end; gap: 2px; min-height: 8rem }
.wait { flex: 1; min-height: 3px; border-radius: 2px; background: var(--gentle) }
.wait.late { background: var(--severe) }
.aim {
  position: absolute;
  inset-inline: 0;
  border-bottom: 1px dashed var(--away);
  font-size: 0.72rem;
  color: var(--muted-foreground);
  pointer-events: none;
}

@media (width < 72rem) {
  .sides { grid-template-columns: minmax(0, 1fr) }
}

@media (forced-colors: active) {
  .wait { background: CanvasText }
  .wait.late { background: Highlight }
}
