small { font-size: 0.78rem; color: var(--muted-foreground) }
.search { display: grid; flex: 1; grid-template-columns: minmax(0, 1fr); outline: none }
.no-list { display: grid; place-content: center; justify-items: center; gap: 0.6rem; min-height: 7rem; text-align: center }
progress { width: 14rem }
.best-five { align-self: start }
