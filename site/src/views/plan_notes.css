.above-chart { margin-bottom: 1.1rem; }
small { min-height: 1.5em; color: var(--muted-foreground); }

.note { display: grid; gap: 0.3rem; padding-top: 1rem; border-top: 1px solid var(--border); }
.note > *, li { margin: 0; }
ul { padding: 0; }
li { display: flex; justify-content: space-between; font-size: 1.05rem; font-weight: 600; }
