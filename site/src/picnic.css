.play {
  position: relative;
  isolation: isolate;
  display: grid;
  grid-template: auto 1fr / minmax(0, 1fr);
  height: 100dvh;
  min-height: 36rem;
  background: url(./hills.svg) top / 100% 6rem no-repeat, url(./tufts.svg), linear-gradient(#9ccb62 6rem, #6ba443);
  color: var(--ink);
}

/* Night falls when the lamp comes on. */
.play::before {
  content: "";
  position: absolute;
  inset: 0;
  z-index: -1;
  background: linear-gradient(#141a38, #120f1c);
  opacity: 0;
  transition: opacity 0.7s;
}

.night { color: var(--cream) }
.night::before { opacity: 0.94 }

main {
  display: grid;
  grid-template-columns: minmax(0, 4.7fr) minmax(0, 6fr) minmax(14rem, 2.8fr);
  gap: 1.25rem;
  width: 100%;
  max-width: 110rem;
  min-height: 0;
  margin-inline: auto;
  padding: 0.25rem 1.25rem 1.25rem;
}

.night main { grid-template-columns: minmax(0, 10fr) minmax(14rem, 3fr) }
.night main:has(> :global(.prize)) { grid-template-columns: minmax(14rem, 3fr) minmax(0, 7fr) minmax(14rem, 3fr) }

/* On a narrow screen the parts go one above another, with the board and the grass in view together. */
@media (width < 56rem) {
  .play { height: auto; min-height: 100dvh }

  main, .night main, .night main:has(> :global(.prize)) {
    grid-template-columns: minmax(0, 1fr);
    align-content: start;
    gap: 0.75rem;
    padding: 0 0.6rem 1rem;
  }
}

/* On a phone held sideways the bench stays put, and the other parts scroll past beside it. */
@media (width < 64rem) and (height < 30rem) and (orientation: landscape) {
  .play { height: 100dvh; min-height: 0 }

  main, .night main, .night main:has(> :global(.prize)) {
    grid-template: repeat(2, max-content) / minmax(0, 11fr) minmax(0, 9fr);
    gap: 0.75rem;
    padding: 0 0.6rem 0.25rem;
    overflow-y: auto;
    container-type: size;
  }

  main > :global(.bench) { position: sticky; top: 0; grid-area: 1 / 1 / -1; height: 100cqh }
}
