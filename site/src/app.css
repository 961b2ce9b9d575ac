.sample {
  display: flex;
  flex-wrap: wrap;
  gap: 0.5rem 1rem;
  align-items: center;
  justify-content: space-between;
  padding: 0.6rem 0.75rem 0.6rem 1.25rem;
  border-radius: 12px;
  background: color-mix(in oklab, var(--water) 11%, var(--paper));
}

.sample p { margin: 0 }
.sample .button { background: var(--paper); color: var(--water) }
