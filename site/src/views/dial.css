.dial { display: grid; place-items: center; container-type: inline-size; }
.dial > * { grid-area: 1 / 1; }
svg { width: 100%; }

.ray { stroke: var(--track); stroke-width: 2.2; stroke-linecap: round; transition: stroke 0.4s; }
.ray.raised { stroke: color-mix(in oklab, var(--gold) 60%, transparent); }
.ray.past { stroke: var(--violet); }
.ray.past.raised { stroke: var(--gold); }

p { display: grid; text-align: center; line-height: 1.1; }
strong { font-size: 21cqi; font-weight: 700; letter-spacing: -0.03em; }
small { font-size: max(0.72rem, 5cqi); color: var(--muted-foreground); }
