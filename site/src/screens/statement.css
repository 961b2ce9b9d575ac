.statement { display: grid; padding: 0; list-style: none }

.statement li {
  display: grid;
  grid-template-columns: 11rem 1fr 6.5rem;
  gap: 0.2rem 1rem;
  align-items: center;
  margin: 0;
  padding-block: 0.3rem;
}

.statement li:last-child { margin-top: 0.3rem; padding-top: 0.6rem; border-top: 3px double var(--border) }
.statement small { display: block; color: var(--muted-foreground) }
.amount { text-align: right; font-weight: 600; font-variant-numeric: tabular-nums }
.track { position: relative; height: 1.4rem }

.track div {
  position: absolute;
  inset-block: 0;
  min-width: 1px;
  border-radius: 3px;
  background: var(--tone);
}

.zoomed .tone-water .track div { background: linear-gradient(to right, transparent, var(--tone) 40%) }

@media (prefers-reduced-motion: no-preference) {
  .track div { transition: left 0.25s, width 0.25s }
}

@media (max-width: 40rem) {
  .statement li { grid-template-columns: 1fr auto }
  .track { grid-area: 2 / 1 / 3 / 3; height: 0.6rem }
}
