.room { position: relative }
svg { display: block; width: 100% }

/* A phone shows the first four desks, and scrolls sideways to the rest. */
.view { overflow-x: auto; scrollbar-width: thin }
.view svg { min-width: 40rem }

.wall { fill: #1b2040 }
.window-frame { stroke: #272e55; stroke-width: 7 }
.volunteer, .supervisor-figure { transition: translate 0.45s ease-in-out }
.absence { fill: var(--away); font-size: 15px; font-style: italic; text-anchor: middle }

.call path { fill: none; stroke: var(--tone); stroke-width: 2; stroke-dasharray: 1 6; stroke-linecap: round }
.pane { fill: var(--tone) }
.halo { fill: var(--tone); opacity: 0.22 }

.waiting { --tone: #fff }
.waiting.late { --tone: var(--severe) }
.waiting text {
  fill: var(--tone);
  stroke: var(--night);
  stroke-width: 4;
  stroke-linejoin: round;
  paint-order: stroke;
  font-size: 14px;
  font-weight: 600;
  text-anchor: middle;
  dominant-baseline: central;
}

.alarm { fill: none; stroke: var(--tone, var(--urgent)); stroke-width: 2.5; transform-box: fill-box; transform-origin: center }

.queue {
  position: absolute;
  top: 0.6rem;
  right: 0.6rem;
  margin: 0;
  padding: 0.15rem 0.7rem;
  border-radius: 1rem;
  font-size: 0.82rem;
  color: var(--ready);
  background: rgb(13 17 34 / 0.75);
}
.queue.has-callers { color: var(--night); background: #fff; font-weight: 600 }

/* On a phone, the label of the longest wait may be scrolled out of sight. */
.longest::before { content: ", " }
@media (width >= 44rem) {
  .longest { display: none }
}

@media (prefers-reduced-motion: no-preference) {
  .moving .call path, .moving :global(.rain) { animation: flow 2.5s linear infinite }
  .moving .alarm { animation: ring 1s ease-out infinite }
}
@media (prefers-reduced-motion: reduce) {
  .volunteer, .supervisor-figure { transition: none }
}
@keyframes flow { to { stroke-dashoffset: -56 } }
@keyframes ring { from { scale: 0.6 } to { scale: 1.5; opacity: 0 } }
