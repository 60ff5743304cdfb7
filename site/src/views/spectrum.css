/* chart_scrolling.stet trusts that 16 bars fit in a window of 48em, and doesn't measure them. They
   take 16 × 2.3rem, the axis 3.2rem, and the padding of .page and .panel in style.css 5.5rem, which
   comes to 45.5rem. If any of those grows, lower its bars_that_fit. */
.chart { --plot: 9.5rem; --above: 1.7rem; display: flex; }

/* A browser scrolls by whole pixels, so without the padding it may stop short of the last bar's edge. */
.chart :global([role=tablist]) { flex: 1; min-width: 0; gap: 0; padding-inline-end: 1px; overflow-x: auto; border: 0; box-shadow: none; }

.chart :global([role=tab]) {
  display: flex;
  flex: 1 0 var(--least-width, 2.3rem);
  flex-direction: column;
  align-items: stretch;
  gap: 0;
  height: auto;
  min-width: 0;
  padding: var(--above) 0 0;
  border: 0;
  border-radius: var(--radius);
  box-shadow: none;
  position: relative;
  outline-offset: -2px;
}

.chart :global([role=tab]:hover), .chart :global([role=tab][aria-selected=true]) { --behind: var(--muted); background: var(--muted); }
.chart :global([role=tab][aria-selected=true]) .tick { background: var(--primary); color: var(--primary-foreground); }

.plot { position: relative; height: var(--plot); border-bottom: 1px solid var(--muted-foreground); }
.target { position: absolute; inset-inline: 0; border-top: 1.5px dashed var(--over); }
.bar, .uncut { position: absolute; bottom: 0; left: 50%; translate: -50%; width: min(62%, 4rem); display: flex; flex-direction: column-reverse; }
.uncut { background: var(--muted-foreground); opacity: 0.18; }
.part { background-color: var(--tone); }
.part.hatched { background-color: var(--sheet); }
.tick { padding: 0.25rem 0; border-radius: 0 0 var(--radius) var(--radius); font-size: 0.85rem; }

.figure {
  position: absolute;
  bottom: calc(100% + 2px);
  left: 50%;
  translate: -50%;
  padding: 0 0.2em;
  border-radius: 3px;
  background: var(--behind, var(--sheet));
  color: var(--foreground);
  font-size: 0.85rem;
  font-variant-numeric: tabular-nums;
}

.figure.over { color: var(--over); font-weight: 700; }

.axis { position: relative; width: 3.2rem; height: var(--plot); margin-top: var(--above); color: var(--over); }
.axis span { position: absolute; left: 0.4rem; translate: 0 50%; display: grid; font-size: 0.8rem; line-height: 1.2; }

.crowded { --least-width: 1.85rem; }
.crowded :is(.figure, .tick) { font-size: 0.65rem; padding-inline: 0; }

.more { display: flex; flex-wrap: wrap; gap: 0.25rem; margin-top: -0.25rem; }
.more .higher { margin-inline-start: auto; }

.legend { display: flex; flex-wrap: wrap; gap: 0.1rem 0.9rem; margin: 0; padding: 0; color: var(--muted-foreground); font-size: 0.8rem; }
.legend li { display: flex; align-items: center; gap: 0.3rem; margin: 0; }

@media (max-width: 40rem) {
  .figure, .tick { font-size: 0.6rem; padding-inline: 0; }
  .chart { --least-width: 1.7rem; }
  .axis { display: none; }
}

@media print { .more { display: none; } }

mark { padding: 0 0.3em; border-radius: 3px; background: light-dark(#fbe9b0, #54451a); color: var(--foreground); }
