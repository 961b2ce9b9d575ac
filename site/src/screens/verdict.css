.verdict { gap: 1.5rem 2.5rem; align-items: center }
.verdict > .stack { --gap: 1rem }
h1 em { font-style: normal; color: var(--tanker); white-space: nowrap }
.reason { font-size: 1.05rem; line-height: 1.55 }
.reason b { font-weight: 600; white-space: nowrap }

.today {
  display: grid;
  grid-template-columns: repeat(3, auto);
  gap: 0.75rem;
  margin: 0.5rem 0 0;
  padding-top: 1.25rem;
  border-top: 1px solid var(--border);
}

.today dt, .today dd { margin: 0; font-size: 0.82rem; color: var(--muted-foreground) }

.today dt + dd {
  font: 600 clamp(1.15rem, 3vw, 1.6rem) / 1.3 var(--font-heading);
  color: var(--foreground);
}

@media (min-width: 56rem) {
  .verdict { grid-template-columns: minmax(0, 1.2fr) minmax(0, 1fr) }
}
