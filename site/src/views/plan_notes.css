.headline { display: grid; gap: 0.15rem; margin-bottom: 1.1rem; }
.headline strong { font-size: clamp(2.6rem, 7vw, 3.8rem); line-height: 1; letter-spacing: -0.03em; color: var(--gold); }
.headline p { margin: 0; font-size: 1.1rem; overflow-wrap: anywhere; }
.headline small { min-height: 1.5em; color: var(--muted-foreground); }

.note { display: grid; gap: 0.3rem; padding-top: 1rem; border-top: 1px solid var(--border); }
.note > *, li { margin: 0; }
h2 { font-size: 0.85rem; font-weight: 400; color: var(--muted-foreground); }
ul { padding: 0; }
li { display: flex; justify-content: space-between; font-size: 1.05rem; font-weight: 600; }
.figure { font-size: 1.2rem; font-weight: 700; }
