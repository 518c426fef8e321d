.standings :global(.plot-cell) { width: 42%; min-width: min(19rem, 70vw); padding-block: 0 }
.grade { font: 700 1.3rem var(--font-heading) }
.notes { display: flex; flex-wrap: wrap; gap: 0.25rem }
