.steps { display: grid; grid-template-columns: repeat(auto-fit, minmax(13rem, 1fr)); gap: 1.5rem 2.5rem; padding: 0; list-style: none }
.steps li { display: grid; gap: 0.4rem; align-content: start; margin: 0; counter-increment: step }
.steps li::before { content: counter(step); font: 700 2.25rem/1 var(--font-heading); color: var(--primary-text) }
.steps li > * { margin: 0 }
.steps p { color: var(--muted-foreground) }

.minimums { display: grid; gap: 0.9rem }
.minimums label > * { grid-column: auto; margin: 0 }
.minimums label { display: grid; grid-template-columns: 6rem minmax(0, 1fr) 1.5rem; align-items: center }
output { text-align: end; font-variant-numeric: tabular-nums }

.list, .rules { max-width: 44rem }
.gets { min-width: 8rem; font-weight: 500 }
