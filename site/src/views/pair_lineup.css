section { display: grid; gap: 0.5rem; padding: 0.7rem 0.8rem; font-size: 0.85rem }
h3 { font-size: 0.9rem; color: inherit }
ol { display: grid; gap: 0.35rem; margin: 0; padding: 0; list-style: none }
li, .total { display: flex; justify-content: space-between; gap: 0.7rem }
li { margin: 0; padding-left: 0.6rem; border-left: 3px dotted }
li.kind-loaded { border-left-style: solid }
small { display: block; color: inherit; font-size: 0.8rem; overflow-wrap: anywhere }
span:last-child { white-space: nowrap; font-variant-numeric: tabular-nums }
.total { padding-top: 0.3rem; border-top: 1px solid; font-size: 1rem; font-weight: 700 }
