/* It hangs from the top, so that a warning doesn't move the tiles between two taps. */
.batch { width: min(34rem, 100vw - 1.5rem); max-width: none; margin-top: 6dvh; }
form > p { margin: 0; }
.fields { display: grid; grid-template-columns: 3fr 2.6fr 1.3fr; gap: 0.75rem; }
.fields label, .fields input, .fields select { min-width: 0; width: 100%; }

.tiles {
  display: grid;
  grid-template-columns: repeat(10, 1fr);
  gap: 0.3rem;
  max-height: 40dvh;
  padding: 3px;
  overflow-y: auto;
}

.tile {
  display: grid;
  place-items: center;
  min-width: 0;
  height: 2.6rem;
  padding: 0;
  border-radius: 0.5rem;
  background: var(--secondary);
  color: var(--muted-foreground);
  font-size: 0.8rem;
  text-align: center;
  touch-action: manipulation;
}

.tile:hover { filter: brightness(0.95); }
.tile :global(svg) { fill: currentColor; }
.tile.featured { background: linear-gradient(160deg, #ffdf8a, #eda81f); color: #4a3000; }
.tile.other { background: linear-gradient(160deg, #9be3ee, #35aabd); color: #04333b; }
.tile.sure { box-shadow: inset 0 0 0 2px var(--gold-text); }
.tile.broken { box-shadow: inset 0 0 0 2px var(--destructive); }

.summary { display: grid; gap: 0.5rem; }
.summary > * { margin: 0; }
.result { display: flex; flex-wrap: wrap; gap: 0.25rem 1rem; }

@media (max-width: 32rem) {
  .fields { grid-template-columns: 2fr 1fr; }
  .fields label:first-child { grid-column: 1 / -1; }
  .tiles { grid-template-columns: repeat(5, 1fr); max-height: 30dvh; }
}
