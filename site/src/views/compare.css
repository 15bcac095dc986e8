.comparison { display: grid; grid-template-columns: minmax(0, 1fr) minmax(0, 1.35fr); gap: 1rem 1.5rem; align-items: start }
small { font-size: 0.78rem; color: var(--muted-foreground) }
.listing { container-type: inline-size; display: grid; grid-template-columns: minmax(0, 1fr); gap: 0.4rem }
.listing .segmented { justify-self: start }
.trade-offs { max-height: 19rem }
.extent { display: flex; justify-content: space-between; min-height: 1lh }
.extent b { color: var(--foreground) }
.extent span { display: flex; align-items: center; gap: 0.2rem; color: var(--lamp) }

.chart { display: grid; grid-template: 17.5rem auto / auto minmax(0, 1fr); font-size: 0.75rem; color: var(--muted-foreground) }
.y-title { writing-mode: vertical-rl; rotate: 180deg; text-align: center }
.x-title { grid-column: 2; text-align: center }
.plot { position: relative; margin: 0.5rem 0.75rem 1.4rem 2.2rem; border: solid var(--accent); border-width: 0 0 1px 1px; background: rgb(13 17 34 / 0.55) }
.plot > * { position: absolute }
.y-tick { right: calc(100% + 0.55rem); translate: 0 50% }
.x-tick { top: calc(100% + 0.2rem); translate: -50% }

.goal { bottom: 0; display: flex; align-items: end; background: rgb(111 220 176 / 0.16) }
.goal span { margin: 0.2rem 0.4rem; color: var(--talk); white-space: nowrap }

.trial, .yours { border-radius: 50%; translate: -50% 50% }
.trial { width: 9px; height: 9px; background: rgb(143 150 184 / 0.6); cursor: pointer }
.trial.best { z-index: 1; width: 11px; height: 11px; background: var(--gentle) }
.trial:hover { outline: 2px solid #fff }
.yours { z-index: 2; width: 19px; height: 19px; border: 2px solid var(--lamp); pointer-events: none; transition: left 0.3s, bottom 0.3s }
.yours span { position: absolute; bottom: 100%; left: 100%; padding-inline: 0.3rem; border-radius: 4px; font-weight: 600; color: var(--night); background: var(--lamp) }

/* The label keeps to the side of its dot that has room. */
.yours .to-left { left: auto; right: 100% }
.yours .below { bottom: auto; top: 100% }

/* In a narrow list, the policy's words give way, so that its button stays whole. */
@container (width < 26rem) {
  .trade-offs :global(:is(th, td)) { min-width: 0 }
  .trade-offs :global(:is(th, td):not(:first-child)) { width: 0; padding-inline-start: 0.5rem }
  .trade-offs :global(:is(th, td):not(:last-child)) { padding-inline-end: 0 }
}

@media (width < 44rem) {
  .comparison { grid-template-columns: minmax(0, 1fr) }
}

@media (forced-colors: active) {
  .goal { border: 1px dashed; background: color-mix(in srgb, Highlight 25%, Canvas); color: CanvasText; forced-color-adjust: none }
  .goal span { color: inherit }
  .trial { background: CanvasText }
  .trial.best { background: Highlight; outline: 1px solid Highlight; outline-offset: 1px }
}
