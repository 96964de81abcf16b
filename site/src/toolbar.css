header { display: flex; align-items: center; gap: 0.75rem; padding: 0.6rem 1.25rem }
h1 { margin: 0; color: inherit; font-size: 1.35rem }
h1 a { display: flex; align-items: center; color: inherit; text-decoration: none }
h1 a:hover { text-decoration: underline }
.label { margin: 0; font-family: var(--font-heading); font-style: italic; white-space: nowrap }
.tools { display: flex; gap: 0.3rem; margin-inline-start: auto }
