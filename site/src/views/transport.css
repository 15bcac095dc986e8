.transport { display: flex; align-items: center; gap: 0.5rem }
.clock {
  margin: 0 0.5rem 0 0;
  font-size: 1.9rem;
  font-weight: 300;
  line-height: 0.65; /* It leaves room for a later day to wrap below. */
  font-variant-numeric: tabular-nums;
}
.clock small { font-size: 0.8rem; font-weight: 400 }
.play { min-width: 6.25rem }

@media (width < 44rem) {
  .transport { flex: 1 }
  .clock { flex: 1 }
}
