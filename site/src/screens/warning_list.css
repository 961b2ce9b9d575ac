.leak { display: flex; gap: 0.5rem; align-items: center; color: var(--loss) }
