.intake, .fields { display: grid; gap: 1.25rem }
.intake { grid-template-columns: repeat(auto-fit, minmax(min(100%, 22rem), 1fr)) }
.fields { grid-template-columns: repeat(auto-fit, minmax(12rem, 1fr)) }
form { max-width: none; align-content: start }
textarea { min-height: 9rem; max-height: 18rem }

aside {
  display: grid;
  padding: 1.5rem;
  border: 1.5px dashed color-mix(in srgb, var(--input) 50%, transparent);
  border-radius: 0.6rem;
}

.preview { --writing-size: 1.05rem; max-height: 28rem; overflow: auto }
.preview small { display: block; margin-bottom: 0.75rem }
.hint { display: grid; gap: 0.75rem; place-self: center; justify-items: center; max-width: 21rem; text-align: center }
.hint > :global(svg) { width: 2rem; height: 2rem; color: var(--estimate) }

.ticket {
  display: grid;
  padding: 1.1rem 2.5rem;
  border-radius: 0.4rem;
  color: #3d2c05;
  background: #f3d98f;
  mask: radial-gradient(circle at 0.6rem, transparent 0.6rem, black 0.65rem) -0.6rem;
  rotate: -2deg;
}

.ticket small { color: inherit }
.ticket strong { font: 700 2rem/1.2 var(--font-heading) }
