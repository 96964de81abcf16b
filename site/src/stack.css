.panel {
  display: flex;
  flex-direction: column;
  gap: 0.5rem;
  min-height: 0;
  padding: 1rem;
  border-radius: 1.1rem;
  background: var(--cream);
  color: var(--ink);
  box-shadow: 0 6px 14px rgb(20 50 10 / 0.3);
}

header { display: flex; align-items: baseline; justify-content: space-between }
header > * { margin: 0 }
h2 { color: inherit; font: 700 1.2rem var(--font-heading) }

.slabs {
  --row: clamp(1.5rem, (100cqh - 4.5rem) / var(--slices), var(--slab) * 0.3);
  --slab: min(100cqw - 4rem, 13rem);
  display: flex;
  flex: 1;
  flex-direction: column;
  justify-content: center;
  min-height: calc(var(--slices) * 1.5rem + 4.5rem);
  container-type: size;
  isolation: isolate;
}

.slabs :global(.sortable) { gap: 0; min-height: 0; margin: 0; padding: 0 }
.slabs :global(.sortable-row) { gap: 0; min-height: 0; height: var(--row); padding: 0; border: 0; background: none }
.slabs :global(.sortable-handle) { width: 2rem; min-width: 0; height: min(100%, 2rem); min-height: 0; margin: 0 }

/* A slice's picture is taller than its row, and overlaps the one below as a real slice would. */
.slab { position: relative; display: flex; flex: 1; align-items: center; justify-content: end; height: 100%; min-height: 0; padding: 0 }
/* stack.stet gives the picture its shape and its corners, which decide the slice that a press takes. */
.slab canvas { position: absolute; left: calc(50cqw - 2rem - var(--slab) / 2); width: var(--slab); max-width: none }
.slab[aria-pressed=true] canvas { filter: drop-shadow(0 0 3px #2277dd) drop-shadow(0 0 2px #2277dd) }
.slab[aria-pressed=true] .letter { background: #1c64bd; color: white }

.missing, .plate { position: relative; flex: none }
.missing { height: var(--row) }
.plate { z-index: -1; height: 1rem }

.missing::before, .plate::before {
  content: "";
  position: absolute;
  top: 50%;
  left: 50%;
  border-radius: 50%;
  translate: -50% -50%;
}

.missing::before { width: var(--slab); height: calc(var(--slab) * 0.28); max-height: calc(var(--row) * 0.92); border: 1.5px dashed #dccb9f }

.plate::before {
  top: calc(1rem - var(--row) / 2);
  width: calc(var(--slab) + 1rem);
  height: calc(var(--slab) * 0.36);
  background: radial-gradient(closest-side, #e2b77e 84%, #cf9a5c 86%);
  box-shadow: 0 6px 0 #9a6532, 0 10px 8px rgb(0 0 0 / 0.2);
}

/* A wrong join is marked where it is, between a slice and the one below. */
.fault { position: absolute; inset: 100% 0 auto -2rem; z-index: 20; border-top: 3px dashed #e0261a; pointer-events: none }

/* The buttons' words wrap before their row does, since a second row would take the stack's room. */
.buttons { display: flex; gap: 0.4rem }
.buttons button { flex: auto; min-height: 2.75rem; padding: 0 0.5rem; line-height: 1.1; white-space: normal; text-wrap: balance }

/* On a phone the stack is only as tall as its slices, so that they aren't far to scroll to. */
@media (width < 56rem), (width < 64rem) and (height < 30rem) and (orientation: landscape) {
  .panel { justify-self: center; width: min(100%, 26rem) }
  .slabs { --row: min(2.4rem, var(--slab) * 0.3); flex: none; height: calc(max(var(--stacked), 1) * 2.4rem + 4.5rem); min-height: 0 }
  .missing { display: none }
}
