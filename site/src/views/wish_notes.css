.summary {
  display: flex;
  flex-wrap: wrap;
  gap: 1rem 3rem;
  align-items: end;
  background: var(--night);
  color: var(--foreground);
}

.summary > * { margin: 0; }
.summary small { color: var(--muted-foreground); }
.chance { flex: 2 1 20rem; }
.ceiling { flex: 1 1 16rem; gap: 0.15rem; }

.shopping p { overflow-wrap: anywhere; }
.total { max-width: none; font-weight: 700; text-align: end; }
