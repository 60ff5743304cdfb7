.over { color: var(--over); font-weight: 700; }
.another-range { display: block; color: inherit; white-space: normal; }

/* The headings and the names give way to the two extra columns. */
.has-degrees :global(:is(th, td:nth-child(2))) { white-space: normal; }

@media print {
  .print { display: none; }
  .sheet { break-inside: avoid; }
}
