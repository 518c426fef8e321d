.comment { display: flex; gap: 0.45em; margin: 0; text-align: start }
.comment:not(:first-child) { margin-top: 0.5rem }
.comment :global(svg) { flex: none; margin-top: 0.25em; color: var(--muted-foreground) }
span { white-space: pre-wrap; overflow-wrap: anywhere }
