.prize {
  --ribbon-width: 7.5rem;
  display: grid;
  gap: 1rem;
  place-content: center;
  justify-items: center;
  text-align: center;
}

h2 { margin: 0; color: inherit; font: 700 1.7rem var(--font-heading) }
hgroup p { margin: 0.25rem 0 0; color: inherit }

.choices { display: grid; gap: 0.5rem; width: 14rem }
.choices button { min-height: 2.6rem }

@media (prefers-reduced-motion: no-preference) {
  .prize > :global(svg) { animation: pin 0.6s 1s cubic-bezier(0.3, 1.6, 0.5, 1) backwards }
}

@keyframes pin { from { opacity: 0; scale: 0.2; rotate: -40deg } }

@media (width < 56rem), (width < 64rem) and (height < 30rem) and (orientation: landscape) {
  .prize { --ribbon-width: 4.5rem; gap: 0.6rem }
}
