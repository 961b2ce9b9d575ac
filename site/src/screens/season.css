.arrivals {
  display: grid;
  grid-template-columns: repeat(auto-fill, minmax(6rem, 1fr));
  gap: 0.5rem;
  padding: 0;
  list-style: none;
}

.arrivals li {
  position: relative;
  display: grid;
  margin: 0;
  padding: 0.5rem 0.7rem;
  border: 1px dashed var(--tanker);
  border-radius: var(--radius);
}

.arrivals .ordered {
  grid-column: span 2;
  border-style: solid;
  background: color-mix(in oklab, var(--tanker) 12%, transparent);
}

.arrivals small { color: var(--muted-foreground) }
.arrivals button { position: absolute; top: 50%; right: 0.4rem; translate: 0 -50% }
