.summary {
  display: flex;
  flex-wrap: wrap;
  gap: 1rem 3rem;
  align-items: end;
  background: var(--night);
  color: var(--foreground);
}

.summary :is(div, h2, p) { margin: 0; }
.summary small { color: var(--muted-foreground); }

.headline { display: grid; flex: 2 1 20rem; gap: 0.15rem; }
.headline strong { font-size: clamp(2.6rem, 7vw, 3.8rem); line-height: 1; letter-spacing: -0.03em; color: var(--gold); }
.headline p { font-size: 1.1rem; overflow-wrap: anywhere; }

.worst { display: grid; flex: 1 1 16rem; gap: 0.15rem; }
.worst h2 { font-size: 0.85rem; font-weight: 400; color: var(--muted-foreground); }
.figure { font-size: 1.2rem; font-weight: 700; }

.shopping p { overflow-wrap: anywhere; }
.total { max-width: none; font-weight: 700; text-align: end; }
