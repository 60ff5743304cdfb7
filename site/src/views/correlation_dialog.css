.fields { display: grid; grid-template-columns: 1fr 1fr 5.5rem auto; align-items: center; gap: 0.3rem 0.5rem; }
select, input { width: 100%; min-width: 0; }
.remedy { grid-column: 1 / -1; text-align: end; }

@media (max-width: 40rem) {
  .fields { grid-template-columns: 1fr 5.5rem auto; padding-bottom: 0.5rem; }
  select:first-child { grid-column: 1 / -1; }
}
