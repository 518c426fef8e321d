h1 { font-size: 1.6rem }
.face { width: 3rem; height: 3rem; font-size: 1.2rem }
.task { font: italic 1.15rem var(--font-heading); overflow-wrap: anywhere }

.pair { display: grid; grid-template-columns: 1fr 1fr; gap: 1.5rem }

/* A sheet has a red margin, as exam paper does, with its letter in it. */
article.panel {
  --margin: 3.4rem;
  display: grid;
  grid-template-columns: var(--margin) minmax(0, 1fr);
  gap: calc(var(--margin) / 3);
  min-height: 23rem;
  padding: 1.75rem calc(var(--margin) / 2) 1.75rem 0;
  border-radius: 0.25rem;
  background: linear-gradient(#d9695a66 0 0) var(--margin) 0 / 1px 100% no-repeat var(--paper);
}

article h2 { font-size: 1.6rem; text-align: center; color: var(--estimate) }

.choices {
  position: sticky;
  bottom: 0;
  display: grid;
  grid-template-columns: 1fr auto 1fr;
  gap: 0.75rem;
  padding: 0.6rem 0;
  background: var(--desk);
}

.choices button { height: 3.1rem; gap: 0.7rem; font-size: 1.05rem }

@media (prefers-reduced-motion: no-preference) {
  article { animation: deal 0.4s ease-out }
}

@keyframes deal {
  from { opacity: 0; translate: 0 1rem }
}

@media (width < 48rem) {
  h1 { font-size: 1.25rem }
  .pair { grid-template-columns: 1fr; gap: 1rem }
  article.panel { --margin: 2.3rem; --writing-size: 1.05rem; min-height: 0 }
  .choices { bottom: 3.5rem }
  .choices button { font-size: 0.95rem }
}
