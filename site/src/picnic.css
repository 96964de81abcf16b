.play {
  position: relative;
  isolation: isolate;
  display: grid;
  grid-template-rows: auto 1fr;
  height: 100dvh;
  min-height: 36rem;
  background: url(/hills.svg) top / 100% 6rem no-repeat, url(/tufts.svg), linear-gradient(#9ccb62 6rem, #6ba443);
  color: var(--ink);
}

/* Night falls when the lamp comes on. */
.play::before {
  content: "";
  position: absolute;
  inset: 0;
  z-index: -1;
  background: linear-gradient(#141a38, #120f1c);
  opacity: 0;
  transition: opacity 0.7s;
}

.night { color: var(--cream) }
.night::before { opacity: 0.94 }

main {
  display: grid;
  grid-template-columns: minmax(0, 4fr) minmax(0, 6fr) minmax(14rem, 3fr);
  gap: 1.25rem;
  width: 100%;
  max-width: 110rem;
  min-height: 0;
  margin-inline: auto;
  padding: 0.25rem 1.25rem 1.25rem;
}

.night main { grid-template-columns: minmax(0, 10fr) minmax(14rem, 3fr) }
.night main:has(> :global(.prize)) { grid-template-columns: minmax(14rem, 3fr) minmax(0, 7fr) minmax(14rem, 3fr) }
