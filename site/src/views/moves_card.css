ul { margin: 0; padding: 0; list-style: none }
.move { display: flex; align-items: center; justify-content: space-between; gap: 0.8rem; margin: 0; padding-block: 0.7rem }
.move + .move { border-top: 1px solid var(--border) }
small { display: block; margin-top: 0.25rem; color: var(--muted-foreground) }
.hoped { display: grid; min-width: 6.5rem; padding: 0.35rem 0.7rem; text-align: end }
.hoped span { font-size: 0.75rem }
:is(ul, .row):not(:has(*)) { display: none }
