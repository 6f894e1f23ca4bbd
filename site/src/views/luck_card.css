.luck {
  --plot-height: 11rem;
  display: grid;
  gap: 0.5rem;
  align-content: start;
  background: var(--night);
  color: var(--foreground);
}

.luck > *, .standing p { margin-block: 0; }
h2, small, .standing p { font-size: 0.85rem; font-weight: 400; color: var(--muted-foreground); }
.verdict { font-size: 1.6rem; font-weight: 700; line-height: 1.15; letter-spacing: -0.02em; }
.unusually_low { color: var(--destructive); }
.unusually_high { color: var(--gold); }

.scale {
  position: relative;
  height: 0.4rem;
  margin-block: 0.6rem;
  border-radius: 1rem;
  background: linear-gradient(to right, var(--teal), var(--violet), var(--gold));
}

.scale span {
  position: absolute;
  top: 50%;
  width: 1rem;
  height: 1rem;
  border: 3px solid #16122b;
  border-radius: 50%;
  background: white;
  translate: -50% -50%;
}

.band { fill: color-mix(in oklab, var(--violet) 22%, transparent); }
.surplus { fill: none; stroke: var(--gold); stroke-width: 2; }
