time { flex: none; margin-inline-end: 0.6rem; color: var(--muted-foreground); font-variant-numeric: tabular-nums }

.caption {
  position: absolute;
  top: 0.6rem;
  left: 0.6rem;
  max-width: calc(100% - 11rem);
  margin: 0;
  padding: 0.15rem 0.7rem;
  border-radius: 0.8rem;
  font-size: 0.9rem;
  background: rgb(13 17 34 / 0.8);
}

.log { margin: 0; padding: 0; list-style: none; font-size: 0.85rem }
.log li { display: flex; margin: 0; padding-block: 0.2rem; color: var(--tone) }

@media (width < 72rem) {
  .caption { position: static; max-width: none; min-height: 2.2rem; padding-block: 0.4rem; border-radius: 0; background: var(--muted) }
}
@media (width < 44rem) {
  .caption { min-height: 3.5rem; font-size: 0.85rem }
}
