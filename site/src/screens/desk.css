.turn { display: grid; gap: 1rem }
.progress { display: flex; gap: 0.3rem }
.progress span { width: 1.6rem; height: 0.4rem; border-radius: 1rem; background: var(--accent) }
.progress .reached { background: var(--estimate); transition: background 0.3s }
