@import "stet/look";

/* The colors are those of the islands: whitewash, blue shutters, clay and bougainvillea. */
@palette { color: #1769aa; gray: warm }

:root {
  --radius: 10px;
  --font-heading: "Iowan Old Style", "Palatino Linotype", Palatino, Georgia, "Liberation Serif", serif;

  /* Each kind of water has one color on every screen. */
  --water: light-dark(#1769aa, #62aee8);
  --rain: light-dark(#17847f, #4fc4bd);
  --tanker: light-dark(#b25c0c, #f0a550);
  --people: light-dark(#6f5fae, #ab9ee6);
  --loss: light-dark(#bd2f66, #f47ba8);
  --whitewash: light-dark(#f8f5ef, #14181d);
  --paper: light-dark(#fff, #1c2229);
  --background: var(--paper);
}

body, .shell, .shell > header { background: var(--whitewash) }
h1, h2, .brand { font-family: var(--font-heading); letter-spacing: -0.01em }
h1 { font-size: clamp(1.7rem, 4vw, 2.4rem); line-height: 1.12 }
h2 { font-size: 1.4rem }
.brand { font-size: 1.2rem; color: var(--water) }

main.flow {
  display: grid;
  grid-template-columns: minmax(0, 1fr);
  gap: 1.5rem;
  align-content: start;
  max-width: 74rem;
  margin-inline: auto;
}

main.flow > :not(dialog) { margin-block: 0 }

.panel {
  display: grid;
  grid-template-columns: minmax(0, 1fr);
  gap: 1rem;
  align-content: start;
  padding: clamp(1rem, 2.5vw, 1.5rem);
  background: var(--paper);
  border: 1px solid var(--border);
  border-radius: 16px;
}

.panel > * { margin-block: 0 }
.panel hgroup p { max-width: 46rem }

.eyebrow {
  font-size: 0.75rem;
  font-weight: 600;
  letter-spacing: 0.08em;
  text-transform: uppercase;
  color: var(--muted-foreground);
}

/* A tone sets the color of the marks and swatches inside it. */
.tone-water { --tone: var(--water) }
.tone-rain { --tone: var(--rain) }
.tone-tanker { --tone: var(--tanker) }
.tone-people { --tone: var(--people) }
.tone-loss { --tone: var(--loss) }
.tone-plain { --tone: var(--muted-foreground) }

/* Charts. These rules are shared, since each screen draws its own marks inside a plot's frame. */
.plot { padding: 0.9rem 0.5rem 0.25rem 3.25rem; font-size: 0.75rem; color: var(--muted-foreground) }
.plot.has-x-ticks { padding-bottom: 1.6rem }
.plot-area { position: relative; height: var(--plot-height, clamp(13rem, 30vw, 20rem)) }
.plot.strip { --plot-height: 3.25rem }
.plot svg { display: block; width: 100%; height: 100%; overflow: visible }
.plot path { fill: none; stroke: var(--tone); stroke-linejoin: round; vector-effect: non-scaling-stroke }
.plot .gridline { stroke: var(--border) }
.plot .trace { stroke-width: 1.6 }
.plot .limit { stroke-dasharray: 5 4; stroke-width: 1.2 }
.plot .area { fill: var(--tone); fill-opacity: 0.14; stroke: none }
.plot .area.solid { fill-opacity: 0.6 }
.plot .dots { stroke-width: 6; stroke-linecap: round }
.plot .spikes { stroke-width: 2 }

.x-tick, .y-tick, .rule-label { position: absolute; white-space: nowrap; pointer-events: none }
.y-tick { right: calc(100% + 0.5rem); translate: 0 -50% }
.x-tick { top: calc(100% + 0.35rem); translate: -50% 0 }

.rule-label {
  left: 0.4rem;
  translate: 0 -110%;
  padding-inline: 0.2rem;
  border-radius: 4px;
  font-weight: 600;
  color: var(--tone);
  background: color-mix(in oklab, var(--paper) 75%, transparent);
}

.cursor { position: absolute; inset: 0; cursor: crosshair; touch-action: pan-y }
.cursor > div { position: absolute; inset-block: 0; border-left: 1px solid var(--foreground); opacity: 0.45 }

.readout { min-height: 1.5em; font-size: 0.9rem; font-variant-numeric: tabular-nums }
.keys { display: flex; flex-wrap: wrap; gap: 0.25rem 1.1rem; font-size: 0.8rem; color: var(--muted-foreground) }
.key { display: inline-flex; align-items: center; gap: 0.4rem }
.key i { flex: none; width: 0.7rem; height: 0.7rem; border-radius: 3px; background: var(--tone) }
.key .key-line { width: 1rem; height: 2px }
.key .key-dot { width: 0.5rem; height: 0.5rem; border-radius: 50% }
.key .key-wash { opacity: 0.25 }

@media (max-width: 40rem) {
  .crowded .x-tick:nth-child(even) { display: none }
  .readout { min-height: 3em }
}

/* A narrow panel beside a wide one. */
.pair { display: grid; grid-template-columns: minmax(0, 1fr); gap: 1.5rem }

@media (min-width: 62rem) {
  .pair { grid-template-columns: minmax(0, 1fr) minmax(0, 1.75fr) }
}

.halves { display: grid; grid-template-columns: repeat(auto-fit, minmax(min(24rem, 100%), 1fr)); gap: 1.5rem }
.panel > button { justify-self: start }

/* Forms. */
form.panel { max-width: none }
form.panel h1 { font-size: 1.4rem }
.fields { display: grid; grid-template-columns: repeat(2, minmax(0, 1fr)); gap: 1rem; align-items: start }
.fields.level { align-items: end }
.fields input, .fields select { width: 100%; min-width: 0 }
.fields small { color: var(--muted-foreground) }
input:user-invalid { border-color: var(--loss) }

/* A label that names an amount and a day can be wider than a phone. */
button.wraps { max-width: 100%; height: auto; padding-block: 0.35rem; white-space: normal }
