.journal { padding-top: 0.5rem }
.page { flex: 1 0 14rem; min-height: 0; margin: 0; padding: 0; overflow-y: auto }
.none, small { color: var(--muted-foreground) }
.none { margin: 0; font-size: 0.9rem }

.decisions { margin: 0; padding: 0; list-style: none; font-size: 0.88rem }
.decisions li { display: flex; align-items: center; gap: 0.6rem; margin: 0 }
.decisions span { flex: 1 }
.link { font-variant-numeric: tabular-nums }

footer { display: flex; flex-wrap: wrap; gap: 0.35rem }
footer button { flex: 1 1 auto }
