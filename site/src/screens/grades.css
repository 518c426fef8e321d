.standings :global(.plot-cell) { width: 42%; min-width: min(19rem, 70vw); padding-block: 0 }
.grade { font: 700 1.3rem var(--font-heading) }
.notes { display: flex; flex-wrap: wrap; gap: 0.25rem }
.notes > :global(.comment) { flex: 1 1 100%; margin-block: 0.15rem }
.notes .badge { max-width: 100%; height: auto; white-space: normal }

/* On a tablet, the wins and losses make way for the notes. */
@media (40rem <= width < 68rem) {
  .standings :global(tr > :nth-child(5)) { display: none }
  .standings :global(.plot-cell) { width: 34%; min-width: 9rem }
  .standings :global(:is(th, td)) { padding-inline: 0.4rem }
  .stats { grid-template-columns: repeat(4, 1fr) }
}
