.home {
  position: relative;
  display: flex;
  flex-direction: column;
  min-height: 100dvh;
  background: linear-gradient(#a9dbf4, #f6f8e0 65%);
  color: var(--ink);
}

.replay { display: block; flex: none; width: 100%; margin-top: auto; padding: 0; border: 0; border-radius: 0; background: none }
.hill { display: block; width: 100%; height: max(min(40vw, 100dvh - 14rem), 26vw); object-fit: cover; object-position: bottom }

/* The title is in the sky, to the right of the hill. */
hgroup { position: absolute; top: clamp(1.5rem, 9vh, 7rem); right: 5%; width: 64%; text-align: center; pointer-events: none }
h1 { margin: 0; color: inherit; font-size: clamp(2.2rem, 4.8vw, 5rem); line-height: 1.05 }
hgroup p { max-width: 26em; margin: 0.75rem auto 0; color: inherit; font-size: clamp(1rem, 1.45vw, 1.5rem) }

section {
  display: grid;
  min-height: 24dvh;
  margin-top: -1px;
  grid-template-columns: repeat(4, minmax(0, 17.5rem));
  gap: 0.75rem 1rem;
  place-content: center;
  padding: 0.5rem 1.25rem 2rem;
  background: url(./tufts.svg), linear-gradient(#86bb53, #6ba443);
}

h2 { grid-column: 1 / -1; margin: 0; color: inherit; font: 700 1.3rem var(--font-heading) }

.level {
  justify-content: start;
  display: flex;
  align-items: center;
  gap: 0.9rem;
  padding: 1rem;
  border-radius: 1.1rem;
  background: var(--cream);
  box-shadow: 0 6px 14px rgb(20 50 10 / 0.3);
  text-align: start;
  transition: translate 0.12s;
}

.level:hover { background: white; translate: 0 -3px }
.level canvas { flex: none; width: 5.75rem }

.about { display: grid; gap: 0.1rem }
.about strong { font: 700 1.4rem var(--font-heading) }
.about small { color: #6d5a3c }
.note { --ribbon-width: 1.1rem; display: flex; align-items: center; gap: 0.35rem; color: #a52c1b; font-size: 0.82rem; font-weight: 600 }

.half-done {
  display: grid;
  grid-column: 1 / -1;
  grid-template-columns: repeat(auto-fill, minmax(15rem, 1fr));
  gap: 0.5rem 1rem;
  margin: 0;
  padding: 0;
  list-style: none;
}

.half-done li { margin: 0 }
.half-done button { width: 100%; height: 100%; min-height: 2.75rem; background: var(--cream); color: inherit; white-space: normal; box-shadow: 0 2px 4px rgb(20 50 10 / 0.3) }
.half-done button:hover { background: white }

@media (width < 64rem) {
  section { grid-template-columns: repeat(2, minmax(0, 17.5rem)) }
}

@media (width < 42rem) {
  hgroup { position: static; width: auto; margin-block: auto; padding: 1.75rem 1.25rem 0.5rem }
  .level { flex-direction: column; gap: 0.25rem; padding: 0.6rem 0.5rem 0.8rem; text-align: center }
  .level canvas { width: 5rem }
  .note { justify-content: center }
  h2 { text-align: center }
}
