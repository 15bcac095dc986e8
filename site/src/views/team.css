.team {
  display: grid;
  grid-template-columns: repeat(7, minmax(0, 1fr));
  gap: 1px;
  margin: 0;
  padding: 0;
  list-style: none;
  background: var(--line);
}

.person {
  display: flex;
  flex-direction: column;
  gap: 0.35rem;
  min-height: 9.1rem;
  padding: 0.65rem 0.8rem 0.75rem;
  background: var(--panel);
  box-shadow: inset 0 2px var(--tone);
}
.person.urgent { --tone: var(--urgent); background: color-mix(in srgb, var(--urgent) 14%, var(--panel)) }

header { display: flex; align-items: center; justify-content: space-between; gap: 0.25rem; height: 1.4rem }
h3 { margin: 0; font-size: 1.05rem }
.tag { font-size: 0.72rem; white-space: nowrap; color: var(--muted-foreground) }
.tag.next { padding: 0.05rem 0.45rem; border-radius: 1rem; color: var(--night); background: var(--ready); font-weight: 600 }
.tag.leaving { color: var(--lamp); font-weight: 600 }

.doing { display: grid; margin: 0; line-height: 1.3 }
.doing strong { color: var(--tone); font-weight: 600 }
.doing small, .owes { color: var(--muted-foreground); font-size: 0.8rem }
.owes { margin: auto 0 0 }

.strain { display: flex; align-items: center; gap: 0.4rem; font-size: 0.8rem; color: var(--muted-foreground) }
.strain b { min-width: 1.4em; text-align: end; color: var(--foreground); font-variant-numeric: tabular-nums }
.gauge { flex: 1; height: 6px; border-radius: 3px; background: var(--line); overflow: hidden }
.gauge div { height: 100%; background: var(--strain); transition: width 0.2s linear }
.over .gauge div { background: var(--severe) }

footer { display: flex; gap: 0.35rem; margin-top: auto }
footer button { flex: 1; min-width: 0; padding-inline: 0.3rem }

/* "Send home" has a row of its own, so the page doesn't jump as it comes and goes. That also keeps
   it clear of where "Wake" was, against a second press that's too slow for ../presses.stet. */
.backup { min-height: 11.25rem }
.send-home + footer { margin-top: 0 }
.send-home:last-child { margin-bottom: 2.1rem }

@media (width < 72rem) {
  .team { grid-template-columns: repeat(4, minmax(0, 1fr)) }
  .supervisor { grid-column: span 2 }
}
@media (width < 44rem) {
  .team { grid-template-columns: repeat(2, minmax(0, 1fr)) }
  .supervisor { min-height: 0 }
}

@media (forced-colors: active) {
  .team { background: CanvasText }
  .person { background: Canvas }
  .gauge { height: 8px; border: 1px solid }
  .gauge div { background: CanvasText }
  .over .gauge div { background: Highlight }
}
