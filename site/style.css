@import "stet/look";

@palette { color: #b8321f; gray: warm }

:root {
  --font-heading: "Iowan Old Style", "Palatino Linotype", Palatino, Georgia, serif;
  --radius: 12px;
  --cream: #fffaea;
  --ink: #3a2a14;
}

body { background: #79ad4c; color: var(--ink) }

/* The tag that names a slice. */
.letter {
  display: grid;
  place-items: center;
  width: 1.5rem;
  height: 1.5rem;
  border-radius: 50%;
  background: var(--cream);
  color: var(--ink);
  font: 700 0.8rem var(--font-sans);
  box-shadow: 0 1px 3px rgb(0 0 0 / 0.35);
}

.play { max-width: 30rem; padding: 1rem }
