.stake { display: flex; gap: 0.5rem; align-items: center; padding-top: 0.9rem; border-top: 1px solid var(--border) }
