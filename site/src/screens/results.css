.standings {
  --row-background: var(--paper);
  padding: 0.25rem 1rem;
  border: 1px solid var(--border);
  border-radius: 0.6rem;
  background: var(--paper);
  box-shadow: var(--paper-shadow);
}

.standings :global(.plot-cell) { width: 42%; min-width: 19rem; padding-block: 0 }
.grade { font: 700 1.3rem var(--font-heading) }
.notes { display: flex; flex-wrap: wrap; gap: 0.25rem }
