@media (width >= 46rem) { article { grid-column: span 2 } }

ul { display: grid; gap: 1.1rem; margin: 0; padding: 0; list-style: none }
small { color: var(--muted-foreground) }
.result { display: grid; grid-template-columns: 1fr auto; gap: 0.25rem 1rem; align-items: baseline }
.result .figure { font-size: 1.2rem }
.bar, .result small { grid-column: 1 / -1 }
.bar { min-width: 2px; height: 0.9rem; border-radius: 0.2rem; background: var(--primary) }
.bar.loss { background: var(--pass) }
