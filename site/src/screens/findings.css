.findings { display: grid; grid-template-columns: repeat(auto-fit, minmax(min(19rem, 100%), 1fr)); gap: 1.5rem }
.findings .panel { --plot-height: 9rem; gap: 0.6rem; grid-template-rows: auto 1fr auto; margin: 0 }
h2 { font-family: var(--font-sans) }

.rate { margin: 0; color: var(--muted-foreground) }
.rate strong { font: 600 2.3rem / 1.3 var(--font-heading); color: var(--tone) }

figure { margin-inline: 0 }
figcaption { font-size: 0.8rem; text-align: center; color: var(--muted-foreground) }
figure .dots { stroke-opacity: 0.45 }
figure .trace { stroke: var(--foreground) }
