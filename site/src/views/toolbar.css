header { display: grid; grid-template-columns: minmax(0, 1fr) auto; align-items: center; gap: 0.2rem 1.5rem; }
h1 { margin: 0; font-size: 1.7rem; overflow-wrap: anywhere; }
.tools { display: flex; flex-wrap: wrap; align-items: center; justify-content: end; gap: 0.4rem; }

.product {
  display: flex;
  align-items: center;
  gap: 0.35rem;
  margin: 0;
  color: var(--within);
  font-size: 0.75rem;
  font-weight: 600;
  letter-spacing: 0.08em;
  text-transform: uppercase;
}

@media (max-width: 52rem) {
  header { grid-template-columns: minmax(0, 1fr); gap: 0.4rem; }
  .product, h1 { order: -1; }
  .tools { justify-content: start; gap: 0.3rem; }
}

@media print { .tools { display: none; } }
