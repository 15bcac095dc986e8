.transport { display: flex; align-items: center; gap: 0.5rem }
.clock {
  margin: 0 0.5rem 0 0;
  font-size: 1.9rem;
  font-weight: 300;
  line-height: 1;
  font-variant-numeric: tabular-nums;
}
.play { min-width: 6.25rem }

@media (width < 44rem) {
  .transport { flex: 1 }
  .clock { flex: 1 }
}
