.run { display: flex; justify-content: end; gap: 0.5rem; align-items: center; min-width: 9rem; }
.run i { min-width: 2px; height: 0.55rem; border-radius: 1rem; background: var(--teal); }
.run.featured i { background: var(--gold); }
.run span { min-width: 2.5ch; }
