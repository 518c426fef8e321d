.settings { display: flex; flex-wrap: wrap; align-items: start; gap: 1.25rem }
.settings label { flex: 1 1 16rem }
.settings label:first-child { flex: 5 1 20rem }

.pile {
  display: grid;
  grid-template-columns: repeat(auto-fill, minmax(15rem, 1fr));
  gap: 1rem;
  padding: 0;
  list-style: none;
}

.pile li { position: relative; margin: 0; padding: 1rem 1.1rem }
.pile li.set-aside { background: none; box-shadow: none }
.pile li:hover { border-color: var(--estimate) }
.cover { color: inherit; text-decoration: none }
.cover::after { content: ""; position: absolute; inset: 0; z-index: 1 }

.excerpt {
  --writing-size: 0.95rem;
  --paragraph-gap: 0;
  height: 4.6rem;
  margin-top: 0.4rem;
  overflow: hidden;
  color: var(--muted-foreground);
  mask: linear-gradient(black 55%, transparent);
}
