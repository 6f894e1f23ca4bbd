.limit { display: flex; flex-wrap: wrap; gap: 0.75rem 2rem; align-items: center; padding-block: 0.9rem; }
.limit > * { margin: 0; }
.figures { display: grid; flex: 1 1 18rem; gap: 0.4rem; }
p { display: flex; flex-wrap: wrap; gap: 0 0.75rem; align-items: baseline; margin: 0; }
strong { font-size: 1.15rem; }
progress { width: 100%; }
.over strong { color: var(--destructive); }
.over progress::-webkit-progress-value { background: var(--destructive); }
.over progress::-moz-progress-bar { background: var(--destructive); }
