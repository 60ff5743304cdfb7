.notice { display: flex; flex-wrap: wrap; align-items: center; gap: 0.5rem; }
.notice > :first-child { flex: 1 1 16rem; min-width: 0; overflow-wrap: anywhere; }
.notice ul { margin: 0.25rem 0; }
.unread { border: 1px solid var(--border); background: var(--sheet); }

/* It stays in view, since sources are changed at the foot of the page. */
.unsaved { position: sticky; top: 0; z-index: 10; margin: 0; font-weight: 600; }

@media print { .notice, .unsaved { display: none; } }
