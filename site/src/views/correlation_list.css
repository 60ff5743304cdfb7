ul { margin: 0; padding: 0; list-style: none; }
li { display: flex; align-items: center; justify-content: space-between; gap: 1rem; margin: 0; padding: 0.6rem 0; border-top: 1px solid var(--border); }
b { white-space: nowrap; }
.member { display: flex; align-items: baseline; gap: 0.5rem; overflow-wrap: anywhere; }
