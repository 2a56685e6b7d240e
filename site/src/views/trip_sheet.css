.leg { display: grid; padding-left: 0.6rem; border-left: 4px solid var(--primary); line-height: 1.3 }
.leg small { color: var(--muted-foreground); font-weight: 400 }
.kind-loaded { border-color: var(--marigold) }
.kind-empty { border-color: var(--pass) }
.kind-waiting { border-color: var(--input) }

@media print { button { display: none } }
