.time { display: block }
.stay { margin-top: 0.4rem; font-weight: 600 }

.sides { display: grid; grid-template-columns: repeat(auto-fit, minmax(13rem, 1fr)); gap: 0.6rem }

.counteroffer { display: flex; flex-wrap: wrap; align-items: center; gap: 0.4rem 0.9rem; min-height: 3.3rem }
.counteroffer h3 { font: 600 0.8rem var(--font-sans) }
.counteroffer .figure { font-size: 1.35rem }
.floor { flex: 1 1 8rem; color: var(--muted-foreground); font-size: 0.85rem }

/* The answer stays in reach while the reasons scroll by. */
footer {
  position: sticky;
  bottom: 0;
  display: flex;
  flex-wrap: wrap;
  gap: 0.6rem;
  margin-block: -0.5rem;
  padding-block: 0.5rem;
  background: var(--card);
}
footer > :global(button) { flex: 1 1 8rem; min-height: 2.8rem; font-size: 1rem }
