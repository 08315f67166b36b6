.versions { --swatch-size: 2.75rem }
.versions > li { flex-wrap: nowrap; gap: 1rem }
.versions > li > :global(*) { align-self: center }
.versions small { display: block; white-space: normal }
.versions > li > div { flex: 1; min-width: 0; overflow-wrap: anywhere }
.versions > li > .terms { flex: none; display: grid; text-align: end; font-variant-numeric: tabular-nums }
.terms small { color: var(--muted-foreground) }

@media (max-width: 40rem) {
  .versions { --swatch-size: 2rem }
  .versions > li { gap: 0.6rem }
}
