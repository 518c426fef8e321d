.hero {
  display: grid;
  grid-template-columns: repeat(auto-fit, minmax(min(100%, 24rem), 1fr));
  align-items: center;
  gap: 3.5rem;
  padding-block: clamp(0rem, 3vw, 2.5rem);
}

.pitch { display: grid; gap: 1.25rem }
h1 { font-size: clamp(2.4rem, 5vw, 4rem); line-height: 1.05 }
h1 em { color: var(--estimate); white-space: nowrap }
.pitch > p { max-width: 32rem; font-size: 1.15rem; line-height: 1.55 }
.pitch > .row :is(button, .button) { height: 3rem; padding-inline: 1.25rem; font-size: 1rem }

.packs { display: grid; gap: 0.6rem; padding-top: 1.25rem; border-top: 1px solid var(--border); overflow-wrap: anywhere }
.packs :is(p, small) { max-width: 32rem }

.illustration { --writing-size: clamp(0.9rem, 1.5vw, 1.1rem); display: grid; grid-template-columns: 1fr 1fr; gap: 0 1rem }
.weaker, .stronger { padding-bottom: 2.5rem; border-radius: 0.25rem }
.weaker { margin-top: 1.5rem; color: var(--muted-foreground); rotate: -3deg }
.stronger { rotate: 2deg; outline: 2px solid var(--estimate) }

.tick {
  position: absolute;
  inset: -1.2rem -0.4rem auto auto;
  display: grid;
  padding: 0.55rem;
  border-radius: 50%;
  color: var(--paper);
  background: var(--estimate);
}

.tick :global(svg) { width: 1.5rem; height: 1.5rem; stroke-width: 3 }

.outcome {
  z-index: 1;
  display: grid;
  grid-column: 1 / -1;
  grid-template-columns: auto 1fr;
  align-items: center;
  gap: 1rem;
  margin-top: -1.25rem;
}

.outcome strong { display: block; font: 700 2.8rem/1 var(--font-heading) }

.steps {
  display: grid;
  grid-template-columns: repeat(auto-fit, minmax(15rem, 1fr));
  gap: 2rem;
  padding: 2rem 0 0;
  border-top: 1px solid var(--border);
  list-style: none;
}

.steps li { margin: 0; color: var(--muted-foreground) }
.steps h2 { margin-bottom: 0.4rem; color: var(--foreground) }
.steps h2::before { content: counter(list-item) ". "; color: var(--estimate) }
