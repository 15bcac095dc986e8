.promises { display: grid; gap: 0.6rem; padding: 0.75rem 1.1rem 0 }
.promises h2 { margin: 0; font-size: 1.2rem; font-weight: 500 }
.promises ul { display: grid; grid-template-columns: repeat(auto-fit, minmax(16rem, 1fr)); gap: 0.6rem 2rem; margin: 0; padding: 0 }
.promises li { display: flex; gap: 0.6rem; margin: 0 }
.promises :global(svg) { flex: none; width: 1.2rem; height: 1.2rem; margin-top: 0.1rem; color: var(--lamp) }
.promises small { color: var(--muted-foreground) }

.guide { width: min(42rem, 100vw - 2rem) }
.guide h2 { outline: none }
h3 { margin: 1rem 0 0.25rem; font-size: 1rem; color: var(--lamp) }
p { margin: 0.4rem 0 }
.guide .primary { margin-top: 1rem }
