.today {
  display: grid;
  grid-template-columns: repeat(3, auto);
  gap: 0.75rem;
  margin: 0.5rem 0 0;
  padding-top: 1.25rem;
  border-top: 1px solid var(--border);
}

.today dt, .today dd { margin: 0; font-size: 0.82rem; color: var(--muted-foreground) }

.today dt + dd {
  font: 600 clamp(1.15rem, 3vw, 1.6rem) / 1.3 var(--font-heading);
  color: var(--foreground);
}
