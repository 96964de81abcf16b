.help { width: 54rem; max-width: calc(100vw - 1.5rem); background: var(--cream); color: var(--ink) }
h2 { font: 700 1.6rem var(--font-heading); outline: none }

.sides { display: flex; gap: 2rem }
.sides > :first-child { flex: 1 }
.wide-only { width: 16.5rem }

figure { margin: 0 }
figcaption { margin-top: 0.35rem; font-size: 0.85rem; text-align: center }
svg { display: block; width: 100% }
.paste { fill: #fbdc73 }
.hole { fill: #c9861f }
.cut { stroke: var(--ink); stroke-dasharray: 5 4 }
.arrow { fill: none; stroke: var(--ink); stroke-width: 2 }

ol { display: grid; gap: 0.5rem; margin: 1rem 0 0; padding-inline-start: 1.25rem }
li { margin: 0 }
footer { display: flex; justify-content: end }
