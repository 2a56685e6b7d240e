ul { display: grid; grid-template-columns: auto 1fr auto; column-gap: 0.7rem; margin: 0; padding: 0; font-size: 0.85rem }
li { display: grid; grid-column: 1 / -1; grid-template-columns: subgrid; align-items: center; margin: 0; color: var(--primary-text) }
li.hope { color: var(--hope) }
li:last-child { border-top: 1px solid var(--border) }
strong { text-align: end; font-variant-numeric: tabular-nums }

.track { position: relative; height: 1.6rem }
.zero { position: absolute; inset-block: 0; border-left: 1px solid var(--muted-foreground) }
.bar {
  position: absolute;
  inset-block: 0.3rem;
  background: currentColor;
  clip-path: polygon(0 0, calc(100% - 6px) 0, 100% 50%, calc(100% - 6px) 100%, 0 100%);
}
.bar.falls { scale: -1 1 }
.hope .bar { background: repeating-linear-gradient(135deg, currentColor 0 2px, color-mix(in srgb, currentColor 25%, transparent) 0 5px) }
