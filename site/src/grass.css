.grass { display: grid; place-items: center; min-height: 0; container-type: size }

/* The slices are as large as they can be while all of them are in view. */
ul {
  --across: 2;
  --down: 4;
  --size: min(100cqw / var(--across), 100cqh / var(--down));
  display: flex;
  flex-wrap: wrap;
  justify-content: center;
  width: calc(var(--across) * var(--size) + 1px);
  margin: 0;
  padding: 0;
  list-style: none;
}

ul.crowded { --across: 3 }

/* A slice that's taken leaves a patch of flattened grass. */
li {
  width: var(--size);
  height: var(--size);
  margin: 0;
  padding: calc(var(--size) * 0.05);
  background: radial-gradient(closest-side, rgb(30 70 15 / 0.17) 82%, transparent 86%);
}

button { position: relative; display: block; width: 100%; padding: 0; border-radius: 50%; transition: scale 0.12s }
button:hover { scale: 1.05 }
button[aria-pressed=true] canvas { box-shadow: 0 0 0 4px white, 0 0 16px 6px rgb(255 255 220 / 0.8) }

canvas { display: block; width: 100%; border-radius: 50%; box-shadow: 0 4px 4px rgb(20 50 10 / 0.45) }

.letter { position: absolute; top: 0; left: 0 }

@media (width < 56rem), (width < 64rem) and (height < 30rem) and (orientation: landscape) {
  .grass { container-type: inline-size }
  ul { --across: 4; --size: min(100cqw / var(--across) - 1px, 10rem) }
  ul.crowded { --across: 5 }
  .letter { width: 1.15rem; height: 1.15rem; font-size: 0.68rem }
}

@media (width < 64rem) and (height < 30rem) and (orientation: landscape) {
  ul.crowded { --across: 4 }
}
