.prize { display: inline-flex; gap: 0.3rem; align-items: center; white-space: nowrap; }
.featured :global(svg) { color: var(--gold); fill: currentColor; }
.other :global(svg) { color: var(--teal); fill: currentColor; }
.gift :global(svg) { color: var(--violet); }
