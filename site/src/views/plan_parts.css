.headline { display: grid; gap: 0.15rem; }
.headline strong { font-size: clamp(2.6rem, 7vw, 3.8rem); line-height: 1; letter-spacing: -0.03em; color: var(--gold); }
.headline p { margin: 0; font-size: 1.1rem; overflow-wrap: anywhere; }

.worst { display: grid; }
.figure { margin: 0; font-size: 1.2rem; font-weight: 700; }
h2 { margin: 0; font-size: 0.85rem; font-weight: 400; color: var(--muted-foreground); }
