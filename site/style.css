@import "stet/look";

@palette { color: #0f6b64; gray: warm }

:root {
  --font-heading: Rockwell, "Roboto Slab", Georgia, "DejaVu Serif", serif;
  --radius: 0.6rem;
  --background: light-dark(#fbf5e9, #191613);
  --lacquer: #8f1d1a;
  --marigold: #ffc233;
  --take: light-dark(#17703c, #62d08d);
  --counter: light-dark(#955800, #f2b64d);
  --pass: light-dark(#b3261e, #ff9086);
  --hope: light-dark(#5b44a8, #bcaaf7);
}

h2 { font-size: 1.05rem }
h2, h3, p { margin: 0 }

.figure { font-family: var(--font-heading); font-weight: 700; font-variant-numeric: lining-nums }
.panel { border: 1px solid var(--border); border-radius: var(--radius); background: var(--card); overflow: clip }

.tone-take { --tone: var(--take) }
.tone-counter { --tone: var(--counter) }
.tone-pass { --tone: var(--pass) }
.tone-hope { --tone: var(--hope) }
.tone-ruled-out { --tone: var(--muted-foreground) }

/* Booked money is always solid, and hoped-for money is always violet and hatched. */
.sure { border-radius: var(--radius); background: #0d4a45; color: #fff }
.hoped {
  border: 1px dashed var(--hope);
  border-radius: var(--radius);
  background: repeating-linear-gradient(135deg, color-mix(in srgb, var(--hope) 7%, transparent) 0 6px, transparent 0 12px);
  color: var(--hope);
}

/* A card that gives advice under a colored heading. */
.decision { display: grid; gap: 0.8rem; padding: 0 1rem 1rem }
.decision > header {
  margin-inline: -1rem;
  padding: 0.7rem 1rem 0.8rem;
  background: color-mix(in srgb, var(--tone) 10%, var(--card));
}
.decision > header h2 { margin-block: 0.1rem 0.2rem; color: var(--tone); font-size: 1.6rem }

.field-grid { display: grid; grid-template-columns: repeat(2, minmax(0, 1fr)); gap: 0.7rem 0.9rem; align-items: end }

/* The trip sheet is too wide for an upright page. */
@page { size: landscape }
