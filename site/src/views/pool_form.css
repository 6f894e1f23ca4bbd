.editor { display: grid; grid-template-columns: minmax(0, 1fr) 22rem; gap: 2.5rem; align-items: start; }
form { max-width: none; }

.read-back { position: sticky; top: 4.5rem; background: var(--night); color: var(--foreground); }
.read-back h2 { margin: 0; font-size: 1rem; }
.read-back :global(.dial) { max-width: 15rem; margin: 0.5rem auto 0; }
.read-back ul { display: grid; gap: 0.4rem; margin: 0; padding-inline-start: 1.1rem; }
.read-back li { margin: 0; overflow-wrap: anywhere; }

@media (max-width: 56rem) {
  .editor { grid-template-columns: minmax(0, 1fr); }
  .read-back { position: static; }
}
