fieldset { display: grid; gap: 0.75rem; min-width: 0; margin-top: 0.75rem; }
legend { font-size: 1rem; font-weight: 600; }
.hint { margin: 0; }
.presets { --gap: 0.4rem; }
.presets [aria-pressed=true] { background: var(--primary); color: var(--primary-foreground); }

.counters { display: grid; grid-template-columns: repeat(3, minmax(0, 1fr)); gap: 0.75rem; align-items: end; }
.counters > div { display: grid; gap: 0.4rem; }
.counters input:not([type=checkbox]), .pack input { min-width: 0; width: 100%; }

.pack { display: grid; grid-template-columns: 1fr auto 1fr auto; gap: 0.6rem; align-items: center; max-width: 26rem; }
.pack .input { min-width: 0; padding-inline-end: 0.7rem; color: var(--muted-foreground); }
