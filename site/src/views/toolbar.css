header { display: flex; flex-wrap: wrap; align-items: end; justify-content: space-between; gap: 0.5rem 1.5rem; }
hgroup { min-width: 0; }
h1 { margin: 0; font-size: 1.7rem; overflow-wrap: anywhere; }
.product { display: flex; align-items: center; gap: 0.35rem; margin: 0; color: var(--within); font-size: 0.75rem; font-weight: 600; letter-spacing: 0.08em; text-transform: uppercase; }
.tools { display: flex; flex-wrap: wrap; align-items: center; gap: 0.4rem; }

@media print { .tools { display: none; } }
