.figures { display: grid; gap: 0.4rem; }
progress { width: 100%; }
.over strong { color: var(--destructive); }
.over progress::-webkit-progress-value { background: var(--destructive); }
.over progress::-moz-progress-bar { background: var(--destructive); }
