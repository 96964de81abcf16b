.play {
  display: grid;
  grid-template-rows: auto 1fr;
  height: 100dvh;
  min-height: 36rem;
  background: url(/hills.svg) top / 100% 6rem no-repeat, url(/tufts.svg), linear-gradient(#9ccb62 6rem, #6ba443);
  color: var(--ink);
}

header { display: flex; align-items: center; gap: 0.75rem; padding: 0.5rem 1.25rem }
h1 { margin: 0; font-size: 1.35rem }

main {
  display: grid;
  grid-template-columns: minmax(0, 4fr) minmax(0, 6fr) minmax(14rem, 3fr);
  gap: 1.25rem;
  width: 100%;
  max-width: 110rem;
  min-height: 0;
  margin-inline: auto;
  padding: 0.25rem 1.25rem 1.25rem;
}
