.budget-table { display: grid; gap: 0.5rem; grid-template-columns: minmax(0, 1fr); }
.name { display: inline-flex; align-items: baseline; gap: 0.5rem; white-space: normal; text-align: start; }
button.name:hover { text-decoration: underline; }
.share { display: inline-flex; align-items: center; gap: 0.4rem; }
.track { display: flex; width: 3.5rem; height: 0.5rem; border-radius: 2px; background: var(--muted); }
.fill { border-radius: 2px; background-color: var(--tone); }
.percent { min-width: 3.2em; }
.left-out, .meeting { margin: 0; font-size: 0.85rem; }

/* The bars and the headings give way to the extra column. */
.has-degrees .track { width: 1.25rem; }
.has-degrees :global(:is(th, th button)) { white-space: normal; }

.totals { display: grid; gap: 0.15rem; margin: 0; }
.totals div { display: flex; justify-content: space-between; align-items: baseline; gap: 1rem; padding: 0.25rem 0.6rem; }
.totals dt { color: inherit; font-size: inherit; }
.totals dd { margin: 0; font-variant-numeric: tabular-nums; white-space: nowrap; }
.totals .expanded { border-radius: var(--radius); background: var(--muted); font-weight: 600; padding-block: 0.5rem; }
.totals .expanded dd { font-size: 1.3rem; }

/* A grid leaves no room for the heading that a table repeats on each sheet, so its rows would cover the totals. */
@media print {
  .budget-table { display: block; }
  .totals, .budget-table :is(.left-out, .meeting) { margin-top: 0.5rem; break-inside: avoid; }
}
