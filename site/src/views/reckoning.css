section { display: flex; flex-direction: column; gap: 0.4rem; padding: 0.7rem 0.8rem; font-size: 0.85rem }
#ledger { border: 1px solid var(--primary-text); border-radius: var(--radius) }
#ledger h3 { color: var(--primary-text) }
h3 { font-size: 0.9rem; color: inherit }
dl { display: grid; grid-template-columns: 1fr; gap: 0.25rem; margin: 0 0 auto }
dl > div { display: flex; justify-content: space-between; gap: 0.5rem }
dt { color: inherit; font: inherit }
dd { margin: 0; white-space: nowrap; font-variant-numeric: tabular-nums }
.total { padding-top: 0.3rem; border-top: 1px solid; font-size: 1rem; font-weight: 700 }
p { font-size: 0.8rem }
