figure { --land: light-dark(#f7ebcd, #2e2920); margin: 0 }
figure > svg { display: block; width: 100%; background: light-dark(#cfe6e4, #12292b) }
.land { fill: var(--land); stroke: light-dark(#9dc2be, #2d5250); stroke-width: 1.5; stroke-linejoin: round }

polyline { fill: none; stroke-linecap: round; stroke-linejoin: round }
.road { stroke: light-dark(#dcc9a0, #4d4433); stroke-width: 1.5 }
.way-driven { stroke: light-dark(#7fb5ae, #3c7770); stroke-width: 5 }
.way-loaded { stroke: light-dark(#f5a300, #b97c00); stroke-width: 7 }
.way-second { stroke: var(--hope); stroke-width: 4 }
.way-empty { stroke: var(--pass); stroke-width: 3; stroke-dasharray: 6 6 }
.way-homeward { stroke: var(--hope); stroke-width: 3; stroke-dasharray: 0 6 }

.trade-busy { fill: var(--take) }
.trade-steady { fill: light-dark(#8fbf6a, #4d7a3a); stroke: var(--take) }
.trade-thin { fill: light-dark(#fbd98a, #6b5020); stroke: var(--counter) }
.trade-scarce { fill: var(--card); stroke: var(--pass); stroke-width: 2 }
.home { fill: var(--card); stroke: var(--foreground); stroke-width: 1.5 }

text { fill: var(--foreground); stroke: var(--land); stroke-width: 3; stroke-linejoin: round; paint-order: stroke; font-size: 12px; text-anchor: middle }
.south { translate: 0 21px }
.west { translate: -12px 4px; text-anchor: end }
.east { translate: 12px 7px; text-anchor: start }
.named text { font-size: 14px; font-weight: 700 }

.lorry { fill: #222; stroke: #fff; stroke-width: 1.2 }
.body { fill: #c22a22 }
.cab { fill: #14857c }
@media (prefers-reduced-motion: no-preference) { .lorry { transition: translate 0.7s ease-in-out } }

figcaption { display: grid; gap: 0.2rem; margin: 0; padding: 0.5rem 0.8rem; font-size: 0.78rem }
figcaption p, figcaption span { display: flex; align-items: center; gap: 0.25rem }
figcaption p { flex-wrap: wrap; column-gap: 0.7rem }

@media (width < 70rem) { figure { grid-column: 1 / -1; width: min(100%, 34rem); margin-inline: auto } }
