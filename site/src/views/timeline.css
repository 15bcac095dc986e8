.lanes { --name: 3.4rem; --figure: 3.6rem; position: relative; display: flex; flex: 1; flex-direction: column; gap: 0.4rem }

.hours { position: relative; height: 1rem; margin-inline: var(--name) var(--figure) }
.hours span { position: absolute; translate: -50%; font-size: 0.72rem; color: var(--muted-foreground) }
.hours b { position: absolute; right: calc(-1 * var(--figure)); font-size: 0.72rem; font-weight: 400; color: var(--muted-foreground) }

.lane { display: grid; flex: 1 0 2.6rem; grid-template-columns: var(--name) minmax(0, 1fr) var(--figure); font-size: 0.85rem }
.lane.supervisor-lane { flex: 0 0 1.3rem }
.name, .figure { align-self: center }
.figure { text-align: end; font-weight: 600; font-variant-numeric: tabular-nums }

.track { display: flex; flex-direction: column; justify-content: center; gap: 2px }
.area { flex: 1 0 0; width: 100%; min-height: 0; background: rgb(13 17 34 / 0.55) }
.area path { vector-effect: non-scaling-stroke }
.level { fill: rgb(195 201 232 / 0.3); stroke: var(--strain); stroke-width: 1 }
.queue-lane .level { fill: rgb(255 255 255 / 0.55); stroke: #fff }
.aim { stroke: var(--away); stroke-dasharray: 2 4 }
.stretch { fill: rgb(245 194 107 / 0.26) }
.strip { flex: none; width: 100%; height: 9px }
.strip rect { fill: var(--tone) }

/* A journey is the only hollow block, since its color is near that of a talk that's owed. */
.strip .away { fill: none; stroke: var(--ready); vector-effect: non-scaling-stroke }

.scrubber { position: absolute; inset: 1.1rem var(--figure) 0 var(--name) }
.future { position: absolute; inset: 0; border-left: 2px solid var(--lamp); background: rgb(22 27 49 / 0.28) }
.future::before {
  content: "";
  position: absolute;
  top: -2px;
  left: -7px;
  width: 12px;
  height: 12px;
  border-radius: 50%;
  background: var(--lamp);
}
.time {
  appearance: none;
  position: absolute;
  inset: 0;
  width: 100%;
  height: 100%;
  margin: 0;
  padding: 0;
  opacity: 0;
  cursor: ew-resize;
  touch-action: pan-y;
}
.time::-webkit-slider-thumb { appearance: none; width: 1px; height: 20rem }
.time::-moz-range-thumb { width: 1px; height: 20rem; border: 0 }
.scrubber:has(:focus-visible) { outline: 2px solid var(--ring); outline-offset: 3px }

.legend { display: flex; flex-wrap: wrap; gap: 0.1rem 0.85rem; margin: 0; padding: 0; list-style: none; font-size: 0.76rem; color: var(--muted-foreground) }
.legend li { display: flex; align-items: center; gap: 0.3rem; margin: 0 }
.legend li::before { content: ""; width: 0.9rem; height: 9px; background: var(--tone) }
.legend :is(.resting, .owed)::before { height: 4px }
.legend .gone::before { height: 2px }
.legend .away::before { background: none; border: 1px solid var(--ready) }
.legend .strain-key::before { background: rgb(195 201 232 / 0.3); border-top: 1px solid var(--strain) }
.legend .stretch-key::before { background: rgb(245 194 107 / 0.35) }
.legend .aim-key::before { height: 0; border-top: 1px dashed var(--away) }

@media (width < 44rem) {
  .lanes { --name: 3rem; --figure: 3.1rem }
  .hours span:nth-child(even), .hours b { display: none }
}

/* A theme has too few colors for the lanes, so they and their key keep their own, on their own ground. */
@media (forced-colors: active) {
  .track, .future, .legend li::before { forced-color-adjust: none }
  .track { background: var(--panel) }
  .stretch { stroke: var(--lamp); vector-effect: non-scaling-stroke }
  .legend { column-gap: 1rem }
  .legend li { gap: 0.45rem }
  .legend li::before { box-shadow: 0 0 0 3px var(--panel) }
  .legend :is(.away, .aim-key)::before { background: var(--panel) }
  .legend .strain-key::before { background: color-mix(in srgb, var(--strain) 30%, var(--night)) }
  .legend .stretch-key::before { background: color-mix(in srgb, var(--lamp) 26%, var(--night)); border: 1px solid var(--lamp) }
}
