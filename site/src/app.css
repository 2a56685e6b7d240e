main, .masthead > div { width: min(100% - 2rem, 84rem); margin-inline: auto }
main { display: grid; grid-template-columns: minmax(0, 1fr); gap: 0.9rem; padding-block: 1.6rem }

.masthead { position: relative; background: var(--lacquer); color: #fff4dc }
.masthead > div, hgroup { display: flex; flex-wrap: wrap; align-items: center; gap: 0.3rem 1rem }
.masthead > div { justify-content: space-between; padding-block: 0.7rem }
.masthead p { margin: 0; color: inherit }
.masthead .row { --gap: 0.4rem }
.masthead button { border: 1px solid #fff5; background: transparent; color: inherit }
.masthead button:hover:enabled { background: #fff2 }
h1 {
  display: flex;
  align-items: center;
  gap: 0.5rem;
  color: var(--marigold);
  font-size: 1.75rem;
  font-weight: 700;
  text-shadow: 2px 2px 0 #0006;
}

/* This is the row of painted pennants along a lorry's cab. */
.masthead::after {
  content: "";
  position: absolute;
  inset: 100% 0 auto;
  height: 10px;
  background: repeating-linear-gradient(90deg, var(--marigold) 0 20px, #14857c 0 40px, var(--lacquer) 0 60px);
  mask: conic-gradient(from -45deg at bottom, #000 90deg, #0000 0) 0 0 / 20px 100%;
}

.board { display: grid; grid-template-columns: 19rem minmax(0, 1.15fr) minmax(0, 1fr); gap: 1.1rem; align-items: start }

footer { padding: 0 1rem 2rem; color: var(--muted-foreground); font-size: 0.85rem; text-align: center }
.slogan { color: var(--pass); font: 700 1.1rem/2.6 var(--font-heading); letter-spacing: 0.2em; text-transform: uppercase }
.slogan span { padding: 0.45rem 0.25rem 0.45rem 0.45rem; border-radius: 50%; background: var(--marigold); color: var(--lacquer) }

@media (width < 70rem) { .board { grid-template-columns: 18rem minmax(0, 1fr) } }
@media (width < 46rem) { .board { grid-template-columns: minmax(0, 1fr) } }
@media print { .masthead, .welcome, footer, main :global([role="tablist"]) { display: none } }
