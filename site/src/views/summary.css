.summary { display: grid; grid-template-columns: repeat(4, 1fr); gap: 0.75rem; margin: 0 }
.summary > div { padding: 0.6rem 0.9rem }
dt { font-size: 0.8rem; font-weight: 600; color: inherit }
dd { margin: 0; font-size: 0.8rem }
dd.figure { font-size: 1.55rem; line-height: 1.25 }

@media (width < 46rem) {
  .summary { grid-template-columns: 1fr 1fr; gap: 0.4rem }
  .summary > div { padding: 0.4rem 0.7rem }
  dd.figure { font-size: 1.25rem }
}

@media print { .summary { display: none } }
