@import "stet/look";

/* The colors are those of the islands: whitewash, blue shutters, clay and bougainvillea. */
@palette { color: #1769aa; gray: warm }

:root {
  --radius: 10px;
  --font-heading: "Iowan Old Style", "Palatino Linotype", Palatino, Georgia, "Liberation Serif", serif;

  /* Each kind of water has one color on every screen. */
  --water: light-dark(#1769aa, #62aee8);
  --rain: light-dark(#17847f, #4fc4bd);
  --tanker: light-dark(#b25c0c, #f0a550);
  --people: light-dark(#6f5fae, #ab9ee6);
  --loss: light-dark(#bd2f66, #f47ba8);
  --whitewash: light-dark(#f8f5ef, #14181d);
  --paper: light-dark(#fff, #1c2229);
}

body, .shell, .shell > header { background: var(--whitewash) }
h1, h2, .brand { font-family: var(--font-heading); letter-spacing: -0.01em }
h1 { font-size: clamp(1.7rem, 4vw, 2.4rem); line-height: 1.12 }
h2 { font-size: 1.4rem }
.brand { font-size: 1.2rem; color: var(--water) }
main.flow { max-width: 74rem; margin-inline: auto }

.panel {
  display: grid;
  grid-template-columns: minmax(0, 1fr);
  gap: 1rem;
  align-content: start;
  padding: clamp(1rem, 2.5vw, 1.5rem);
  background: var(--paper);
  border: 1px solid var(--border);
  border-radius: 16px;
}

.panel hgroup p { max-width: 46rem }

.eyebrow {
  font-size: 0.75rem;
  font-weight: 600;
  letter-spacing: 0.08em;
  text-transform: uppercase;
  color: var(--muted-foreground);
}

/* A tone sets the color of the marks and swatches inside it. */
.tone-water { --tone: var(--water) }
.tone-rain { --tone: var(--rain) }
.tone-tanker { --tone: var(--tanker) }
.tone-people { --tone: var(--people) }
.tone-loss { --tone: var(--loss) }
.tone-plain { --tone: var(--muted-foreground) }
