.tutors {
  display: grid;
  grid-template-columns: repeat(auto-fill, minmax(min(13rem, 42vw), 1fr));
  gap: 1rem;
  padding: 0;
  list-style: none;
  outline: none;
}

.tutors li { position: relative; display: grid; gap: 0.5rem; margin: 0; padding: 2.5rem 1rem 1.5rem }
.tutors .panel { justify-items: center; text-align: center; overflow-wrap: anywhere }
.tutors .next { outline: 2px solid var(--estimate); outline-offset: -1px }
.tutors p { margin-bottom: 0.5rem; font-size: 0.85rem }
.tutors strong { white-space: nowrap }
.face { width: 4rem; height: 4rem; font-size: 1.5rem }
.tutors .badge { position: absolute; inset: 0.7rem auto auto 0.7rem }
.remove { position: absolute; inset: 0.4rem 0.4rem auto auto }

.newcomer {
  align-content: center;
  border: 1.5px dashed color-mix(in srgb, var(--input) 50%, transparent);
  border-radius: 0.6rem;
}

.meter { display: flex; gap: min(0.3rem, 0.3%) }
.meter span { flex: 1; height: 1.1rem; border-radius: 3px; background: var(--accent) }
.meter .graded { background: color-mix(in srgb, var(--estimate) 40%, transparent) }
.meter .settled { background: var(--estimate) }
