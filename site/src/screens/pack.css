.pack { display: grid; gap: 1rem }
progress { width: 9rem; accent-color: var(--estimate) }

.ending {
  display: grid;
  justify-items: center;
  gap: 1.25rem;
  padding-block: 3rem;
  text-align: center;
  overflow-wrap: anywhere;
}

.ending :global(.correction) { justify-content: center }

@media (width < 48rem) {
  progress { flex: 1 1 5rem; width: 5rem }
}
