.notice { display: flex; flex-wrap: wrap; align-items: center; gap: 0.5rem; }
.notice > :first-child { flex: 1 1 16rem; min-width: 0; overflow-wrap: anywhere; }
.notice ul { margin: 0.25rem 0; }
.unread { border: 1px solid var(--border); background: var(--sheet); }

@media print { .notice { display: none; } }
