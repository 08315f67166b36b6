.cards { display: grid; grid-template-columns: repeat(auto-fill, minmax(min(19rem, 100%), 1fr)); gap: 1.25rem; padding: 0 }
.card { position: relative; display: flex; flex-direction: column; gap: 1rem; margin: 0; overflow-wrap: anywhere }
.card:hover { border-color: var(--muted-foreground) }
.facts { margin-top: auto }
h3 { font: 700 1.3rem/1.2 var(--font-heading) }
h3 a { color: inherit; text-decoration: none }

/* The whole card is the link. */
h3 a::after { content: ""; position: absolute; inset: 0 }
