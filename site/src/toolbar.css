header { display: flex; align-items: center; gap: 0.75rem; padding: 0.6rem 1.25rem }
h1 { margin: 0; color: inherit; font-size: 1.35rem }
h1 a { display: flex; align-items: center; color: inherit; text-decoration: none }
h1 a:hover { text-decoration: underline }
.label { margin: 0; font-family: var(--font-heading); font-style: italic; white-space: nowrap }
.tools button { box-shadow: 0 1px 3px rgb(20 50 10 / 0.3) }
.tools { display: flex; gap: 0.3rem; margin-inline-start: auto }

@media (width < 56rem) {
  header { gap: 0.25rem; padding: 0.5rem 0.6rem }
  .tools { gap: 0.2rem }
}

/* A phone has room for just the arrow of the title, and the icon of Hint. */
@media (width < 42rem) {
  h1 a { min-height: 2.25rem; padding-inline: 0.2rem }
  .words { position: absolute; width: 1px; overflow: hidden; clip-path: inset(50%); white-space: nowrap }
  .label { min-width: 0; overflow: hidden; font-size: 0.85rem; text-overflow: ellipsis }
  .tools button { width: 2.25rem; min-width: 0; padding: 0 }
}

/* A phone held sideways needs its height for the board. */
@media (width < 64rem) and (height < 30rem) and (orientation: landscape) {
  header { padding-block: 0.25rem }
}
