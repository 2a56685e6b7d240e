.queue, ol { display: grid; gap: 0.5rem }
header { display: flex; align-items: center; justify-content: space-between; gap: 0.5rem }
ol { list-style: none; margin: 0; padding: 0 }
li { margin: 0 }

.ticket {
  display: grid;
  grid-template-columns: 1fr auto;
  gap: 0 0.5rem;
  width: 100%;
  padding: 0.55rem 0.75rem;
  border: 1px solid var(--border);
  border-radius: var(--radius);
  background: var(--card);
  text-align: start;
  white-space: normal;
}
.ticket:hover { border-color: var(--tone) }
.ticket[aria-pressed="true"] {
  border-color: var(--tone);
  box-shadow: 0 0 0 1px var(--tone);
  background: color-mix(in srgb, var(--tone) 7%, var(--card));
}

small { color: var(--muted-foreground) }
.goods { overflow-wrap: anywhere }
.time { grid-column: 1 / -1 }
.price, .rate { text-align: end }
.verdict { grid-column: 1 / -1; display: flex; align-items: center; gap: 0.5rem; margin-top: 0.3rem }
.edge { font-size: 0.8rem; color: var(--tone) }
.stamp {
  padding: 0.05rem 0.45rem;
  border-radius: 0.25rem;
  background: var(--tone);
  color: var(--card);
  font-size: 0.7rem;
  font-weight: 700;
  letter-spacing: 0.06em;
  text-transform: uppercase;
}

.no-load { grid-template-columns: 1fr; border-style: dashed; background: none }
.silence {
  display: grid;
  justify-items: center;
  gap: 0.5rem;
  padding: 1.2rem;
  border: 1px dashed var(--input);
  border-radius: var(--radius);
  color: var(--muted-foreground);
  text-align: center;
}
