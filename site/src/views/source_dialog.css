input, select, textarea { width: 100%; min-width: 0; }
label { min-width: 0; margin: 0; }
.about { display: grid; grid-template-columns: 3fr 1fr 1.4fr; gap: 0.6rem; }
.more { display: flex; flex-wrap: wrap; align-items: center; gap: 0.4rem 0.8rem; }

.band {
  display: grid;
  grid-template-columns: 1fr 1fr 1.9fr 1.2fr 8.5rem 5.5rem auto;
  align-items: end;
  gap: 0.4rem 0.6rem;
  padding: 0.6rem 0.4rem 0.7rem 0.7rem;
  border-radius: var(--radius);
  background: var(--paper);
}

.readings { grid-area: 2 / 1 / 3 / -2; }
.readings textarea { min-height: 0; max-height: 8rem; }
.preview { grid-column: -3; display: grid; margin: 0; text-align: end; font-variant-numeric: tabular-nums; }
.preview small { color: var(--muted-foreground); }

@media (max-width: 47rem) {
  .about { grid-template-columns: 1fr 1fr; }
  .about label:first-child { grid-column: 1 / -1; }
  .band { grid-template-columns: 1fr 1fr auto; }
  .band button { grid-area: 1 / 3; }
  .degrees, .preview { grid-column: 2 / -1; }
  .kind, .readings { grid-area: auto / 1 / auto / -1; }
}
