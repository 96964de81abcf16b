@import "stet/look";

@palette { color: #b8321f; gray: warm }

:root {
  --font-heading: "Iowan Old Style", "Palatino Linotype", Palatino, Georgia, serif;
  --radius: 12px;
  --cream: #fffaea;
  --ink: #3a2a14;
}

/* Buttons stand on grass, so they're solid even while they're disabled. */
:is(.controls, .tools, .choices) button:not(.primary) { background: var(--cream); color: var(--ink) }
:is(.controls, .tools, .choices) button:not(.primary):hover { background: white }
:is(.controls, .tools) button:is(:disabled, :disabled:hover) { background: #d5d6b8; color: #8a8a6c; opacity: 1; box-shadow: none }

/* The tag that names a slice. */
.letter {
  display: grid;
  place-items: center;
  width: 1.5rem;
  height: 1.5rem;
  border-radius: 50%;
  background: var(--cream);
  color: var(--ink);
  font: 700 0.8rem var(--font-sans);
  box-shadow: 0 1px 3px rgb(0 0 0 / 0.35);
}

/* The bench has a caption, then a round picture that's as large as there's room for, then buttons. */
.bench { display: flex; flex-direction: column; align-items: center; gap: 0.6rem; min-height: 0 }

/* There's room for a second line of advice, so that the board doesn't jump when one comes. */
.caption { min-height: 4.5rem; text-align: center }
.caption h2 { margin: 0; color: inherit; font: 700 1.55rem var(--font-heading) }
.caption p { margin: 0; font-size: 0.95rem; line-height: 1.3 }

.stage { display: grid; flex: 1; place-items: center; width: 100%; min-height: 0; container-type: size }
.stage canvas { width: 100cqmin; height: 100cqmin; border-radius: 50%; touch-action: manipulation }
.stage :is(.inviting, .holding) { cursor: grab }
.stage .holding { touch-action: none }
.stage .holding:active { cursor: grabbing }

.controls { display: flex; flex-wrap: wrap; justify-content: center; gap: 0.4rem }
.controls button { min-height: 2.75rem; box-shadow: 0 2px 4px rgb(20 50 10 / 0.3) }
.controls .icon { min-width: 2.75rem }
.controls .primary { min-width: 6rem }

@media (width < 56rem) {
  .bench { order: -1; gap: 0.4rem }
  .caption { min-height: 4rem }
  .caption h2 { font-size: 1.25rem }
  .caption h2.long { font-size: 0.95rem }
  .caption p { font-size: 0.85rem; line-height: 1.25 }
  .stage { flex: none; height: min(100vw - 1.2rem, max(41dvh, 14rem)) }
  .controls { gap: 0.3rem }
  .controls .primary { min-width: 5rem }
}

/* On a phone, a button's two words go one above the other, to make room for all six buttons. */
@media (width < 29rem), (width < 64rem) and (height < 30rem) and (orientation: landscape) {
  .controls { flex-wrap: nowrap; width: 100% }
  .controls button { flex: none; padding-inline: 0.4rem }
  .controls .two-words { width: 3rem; padding: 0; line-height: 1.1; white-space: normal }
  .controls .primary { flex: 0 1 5rem; min-width: 2.75rem; padding: 0; line-height: 1.1; white-space: normal }
}

/* On a phone held sideways the buttons go beside the picture, and the bench fills the height. */
@media (width < 64rem) and (height < 30rem) and (orientation: landscape) {
  .bench { display: grid; grid-template: auto minmax(0, 1fr) / minmax(0, 1fr) auto; gap: 0.2rem 0.4rem }
  .caption { grid-column: 1 / -1; min-height: 3.25rem }
  .caption h2 { font-size: 1.05rem; line-height: 1.2 }
  /* A tall pile's name has to stay on one line, or it would squeeze the board. */
  .caption h2.long { font-size: 0.85rem }
  .caption p { font-size: 0.78rem; line-height: 1.2 }
  .stage { height: 100% }
  .controls { display: grid; grid-area: 2 / 2; grid-template-columns: 3rem 3rem; gap: 0.3rem }
  .controls button { width: auto; padding-inline: 0 }
  .controls button:not(.icon, .two-words), .controls .two-words:first-child { grid-column: 1 / -1; width: auto }
}
