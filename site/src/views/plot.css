figure { margin: 0; padding: 1rem 1rem 0 2.6rem; }
.plot { position: relative; height: var(--plot-height, 15rem); }
svg { position: absolute; inset: 0; width: 100%; height: 100%; overflow: visible; }
svg :global(*) { vector-effect: non-scaling-stroke; stroke-linejoin: round; }

.grid { position: absolute; inset-inline: 0; border-top: 1px solid var(--border); }
.grid.zero { border-color: var(--input); }
.grid span, .tick, figcaption { font-size: 0.78rem; color: var(--muted-foreground); }
.grid span { position: absolute; right: calc(100% + 0.5rem); translate: 0 -50%; }
.tick { position: absolute; top: calc(100% + 0.3rem); translate: -50%; }
figcaption { margin-top: 1.6rem; text-align: center; }
