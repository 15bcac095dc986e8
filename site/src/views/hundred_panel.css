.lead { margin: 0; font-size: 1.35rem; font-variant-numeric: tabular-nums }
[aria-busy="true"] .lead, dt, small { color: var(--muted-foreground) }
small { font-size: 0.78rem }

.hundred { display: flex; flex-wrap: wrap; gap: 0.8rem 1.5rem }
.findings { display: flex; flex: 1 1 14rem; flex-direction: column; gap: 0.8rem }

.marks { display: grid; flex: 0 1 22rem; grid-template-columns: repeat(10, minmax(0, 1fr)); grid-auto-rows: 2rem; gap: 3px }
.mark {
  display: flex;
  flex-direction: column;
  align-items: center;
  justify-content: end;
  gap: 0;
  min-width: 0;
  min-height: 0;
  padding: 0 0 2px;
  border: 1px solid var(--line);
  border-radius: 5px;
  font-size: 0.65rem;
  line-height: 1;
  color: var(--muted-foreground);
}
.mark b { font-size: 0.95rem }
.mark.good { border-color: var(--talk); color: var(--night); background: var(--talk) }
.mark.bad b { color: var(--severe) }
.mark:hover { border-color: #fff }
.mark:focus-visible { z-index: 1; outline: 2px solid #fff; outline-offset: 0 }
.mark[aria-current="true"] { box-shadow: 0 0 0 1px var(--panel), 0 0 0 3px var(--lamp) }

.tally { display: grid; margin: 0; font-size: 0.9rem }
.tally div { display: flex; justify-content: space-between; gap: 1rem; padding-block: 0.3rem; border-bottom: 1px solid var(--line) }
dt { font-size: inherit; font-weight: 400 }
dd { margin: 0; font-weight: 600; font-variant-numeric: tabular-nums; white-space: nowrap }

.worst { display: grid; justify-items: start; gap: 0.4rem }
.worst p { display: grid; align-content: start; min-height: 3lh; margin: 0; font-size: 0.9rem }
.worst span { color: var(--muted-foreground) }
