.planner { display: grid; grid-template-columns: 21rem minmax(0, 1fr); gap: 2rem; align-items: start; }
.request { --gap: 1.1rem; }
.forecast { background: var(--night); color: var(--foreground); }
input[type=range] { width: 100%; }

@media (max-width: 56rem) {
  .planner { grid-template-columns: minmax(0, 1fr); gap: 1rem; }
  .forecast { --plot-height: 10rem; order: -1; }
}
