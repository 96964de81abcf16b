.grass { display: grid; place-items: center; min-height: 0; container-type: size }

/* The slices are as large as they can be while all of them are in view. */
ul {
  --across: 2;
  --down: 4;
  --size: min(100cqw / var(--across), 100cqh / var(--down));
  display: flex;
  flex-wrap: wrap;
  justify-content: center;
  width: calc(var(--across) * var(--size) + 1px);
  margin: 0;
  padding: 0;
  list-style: none;
}

ul.crowded { --across: 3 }

/* A slice that's taken leaves a patch of flattened grass. */
li {
  width: var(--size);
  height: var(--size);
  margin: 0;
  padding: calc(var(--size) * 0.05);
  background: radial-gradient(closest-side, rgb(30 70 15 / 0.17) 82%, transparent 86%);
}

button { position: relative; display: block; width: 100%; padding: 0; border-radius: 50%; transition: scale 0.12s }
button:hover { scale: 1.05 }
button[aria-pressed=true] canvas { box-shadow: 0 0 0 4px white, 0 0 16px 6px rgb(255 255 220 / 0.8) }

canvas { display: block; width: 100%; border-radius: 50%; box-shadow: 0 4px 4px rgb(20 50 10 / 0.45) }

.letter, .count { position: absolute; top: 0; left: 0 }

.count {
  padding: 0 0.4em;
  border-radius: 1em;
  background: var(--ink);
  color: var(--cream);
  font: 700 0.85rem / 1.75 var(--font-sans);
  box-shadow: 0 0 0 1.5px var(--cream);
}

.fault {
  position: absolute;
  right: 0;
  bottom: 0;
  width: 1.75em;
  border-radius: 50%;
  background: #e0261a;
  color: white;
  font: 800 0.85rem / 1.75 var(--font-sans);
  text-align: center;
  box-shadow: 0 0 0 2px white;
}

/* A pile's top is as large as a slice, and the rims below it lean into the corner of its place. */
.thick canvas {
  --rim: calc(var(--size) * 0.052);
  --depth: calc(2 * var(--rim));
  --seam: calc(var(--rim) + 1px);
  --rims: 1px 1px #f8d25e, var(--rim) var(--rim) var(--wax), var(--seam) var(--seam) #f8d25e, var(--depth) var(--depth) var(--wax);
  translate: -4% -4%;
  box-shadow: var(--rims), var(--depth) calc(var(--depth) + 4px) 4px rgb(20 50 10 / 0.45);
}

.thick[aria-pressed=true] canvas {
  box-shadow: var(--rims), 0 0 0 4px white, var(--depth) var(--depth) 0 4px white, var(--rim) var(--rim) 16px 12px rgb(255 255 220 / 0.8);
}

@media (width < 56rem), (width < 64rem) and (height < 30rem) and (orientation: landscape) {
  .grass { container-type: inline-size }
  ul { --across: 4; --size: min(100cqw / var(--across) - 1px, 10rem) }
  ul.crowded { --across: 5 }
  .letter { width: 1.15rem; height: 1.15rem; font-size: 0.68rem }
  .count, .fault { font-size: 0.68rem }
}

@media (width < 64rem) and (height < 30rem) and (orientation: landscape) {
  ul.crowded { --across: 4 }
}
