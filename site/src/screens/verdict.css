.verdict { gap: 1.5rem 2.5rem; align-items: center }
.verdict > .stack { --gap: 1rem }

@media (min-width: 56rem) {
  .verdict { grid-template-columns: minmax(0, 1.2fr) minmax(0, 1fr) }
}
