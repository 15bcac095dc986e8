.aims { display: flex; gap: 1.5rem; margin: 0 }
.aim { --tone: var(--severe); line-height: 1.2; white-space: nowrap }
.aim.met { --tone: var(--talk) }
dt, small { font-size: 0.76rem; font-weight: 400; color: var(--muted-foreground) }
dd { display: flex; align-items: baseline; gap: 0.35rem; margin: 0; color: var(--tone) }
dd :global(svg) { align-self: center; width: 1rem; height: 1rem }
b { font-size: 1.1rem; font-variant-numeric: tabular-nums }
