.over { color: var(--over); font-weight: 700; }

@media print {
  .print { display: none; }
  .sheet { break-inside: avoid; }
}
