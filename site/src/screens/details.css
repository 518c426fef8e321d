.details { width: min(40rem, 100vw); max-width: none; background: var(--desk) }
.details > :global(*) { flex: none }
h2 { font-size: 1.7rem }
.outcome strong { margin-right: 0.4rem; font: 700 3rem/1 var(--font-heading); color: var(--estimate) }

.chances { display: flex; gap: 0.25rem; padding: 0; overflow-x: auto; list-style: none }
.chances li { display: flex; flex: 0 1 4.5rem; flex-direction: column-reverse; margin: 0; text-align: center }
.column { border-radius: 3px 3px 0 0; background: var(--estimate); opacity: 0.3 }
.likely .column { opacity: 1 }

.doubts { padding: 0.75rem 1rem; border-radius: 0.5rem; background: var(--warning-soft) }
.doubts ul { margin: 0.25rem 0 0 }
.meetings { max-height: 26rem }
.changes { display: flex; flex-wrap: wrap; align-items: end; gap: 0.75rem }
.changes label { flex: 1 1 12rem }
