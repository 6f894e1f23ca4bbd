.pool {
  display: flex;
  flex-direction: column;
  gap: 0.75rem;
  min-width: 0;
  background: var(--night);
  color: var(--foreground);
}

.pool > * { margin-block: 0; }
hgroup { flex: 1; min-width: 0; }
header { display: flex; flex-wrap: nowrap; justify-content: space-between; align-items: start; gap: 0.5rem; }
h2 { font-size: 1.15rem; overflow-wrap: anywhere; }

.standing { display: grid; grid-template-columns: 1.15fr 1fr; gap: 0.75rem; align-items: center; }
dl { display: grid; grid-template-columns: 1fr; gap: 0.5rem; margin: 0; }
dl div { display: block; }
dt { font-size: 0.78rem; color: var(--muted-foreground); }
dd { margin: 0; font-size: 1.05rem; font-weight: 600; line-height: 1.25; }
dd.certain { color: var(--gold-text); }

.tracker, .carry-note { font-size: 0.8rem; font-weight: 400; color: var(--muted-foreground); }
.tracker progress { width: 100%; }
.carry-note { display: flex; gap: 0.4rem; }
.carry-note :global(svg) { flex: none; margin-top: 0.15em; }

.pool > .buttons { display: flex; gap: 0.4rem; margin-top: auto; padding-top: 0.25rem; }
.buttons button { flex: auto; touch-action: manipulation; }
.buttons button:not(.primary) { background: #ffffff1a; }
.buttons button:not(.primary):hover { background: #ffffff30; }
