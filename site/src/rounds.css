.story { min-height: 3em; max-width: 44rem }

.bars { display: grid; grid-template-columns: fit-content(12rem) 1fr auto 6rem; gap: 0.7rem 1rem; margin: 0; padding: 0 }
.bars > li { display: grid; grid-column: 1 / -1; grid-template-columns: subgrid; align-items: center }
.name { font-weight: 500; overflow-wrap: anywhere }
.out { color: var(--muted-foreground) }
.out .name { text-decoration: line-through }

.track { position: relative; height: 1.4rem; border-radius: 0.3rem; background: var(--muted) }
.fill { display: block; height: 100%; border-radius: 0.3rem }
.mark { position: absolute; inset-block: -0.2rem; width: 3px; translate: -50%; background: var(--foreground); outline: 1px solid var(--background) }
.out .mark { opacity: 0.2 }

.figures { min-width: 6rem; font-variant-numeric: tabular-nums; white-space: nowrap }
.figures small { color: var(--primary-text); font-weight: 600 }
.verdict { white-space: nowrap }

@media (prefers-reduced-motion: no-preference) {
  .fill { transition: width 0.5s ease }
}

@media (max-width: 40rem) {
  .bars { grid-template-columns: 1fr auto auto; gap: 1rem 0.75rem }
  .bars > li { row-gap: 0.35rem }
  .track { grid-area: 2 / 1 / 3 / -1; height: 0.9rem }
  .figures { min-width: 0 }
}
