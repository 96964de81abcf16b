.legend {
  display: flex;
  gap: 1rem;
  margin: 0;
  padding: 0.2rem 0.9rem;
  border-radius: 1rem;
  background: var(--cream);
  font-size: 0.8rem;
  list-style: none;
}

.legend.unneeded { visibility: hidden }
.legend li { display: flex; align-items: center; gap: 0.35rem; margin: 0 }
.legend i { width: 0.9rem; height: 0.9rem; border-radius: 50% }
.legend .below { background: #4f96d6 }
.legend .underside { border: 2.5px solid var(--ink) }
.legend .top { border: 1px solid #d9a441; background: #fbe6ae }

@media (width < 64rem) and (height < 30rem) and (orientation: landscape) {
  .legend { grid-column: 1 / -1; justify-self: center; gap: 0.75rem; padding-block: 0.1rem; font-size: 0.72rem }
}
