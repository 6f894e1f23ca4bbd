.free-draws { display: flex; flex-wrap: wrap; gap: 0.75rem 2rem; align-items: center; padding-block: 0.9rem; }
.free-draws > * { max-width: none; margin: 0; }
.free-draws p { display: flex; flex: 1; flex-wrap: wrap; gap: 0 0.75rem; align-items: baseline; }
.free-draws strong { font-size: 1.15rem; }
