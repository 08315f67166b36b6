.result h2 { font: 700 1.5rem/1.2 var(--font-heading); overflow-wrap: anywhere }
.banner { height: 4rem; border-radius: 0.5rem }
li { flex-wrap: nowrap; --swatch-size: 1.25rem }
li > :global(*) { align-self: center }
.place { min-width: 1.9rem; color: var(--muted-foreground) }
.name { flex: 1; min-width: 0; overflow-wrap: anywhere }
.made { flex: none; min-width: 6rem; text-align: end }
.made small { display: block }
