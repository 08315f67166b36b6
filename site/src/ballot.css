.pick { flex: none; width: 5.25rem }
.pick[aria-pressed=true] {
  background: color-mix(in srgb, var(--primary-text) 14%, transparent);
  color: var(--primary-text);
}

.card > header { margin: 0 }
.card > .primary, .unsaved { width: 100% }

.choice { flex: 1; display: flex; gap: 0.6rem; align-items: center; min-width: 0; --swatch-size: 1.5rem }
.place { min-width: 1.9rem; color: var(--muted-foreground); font-variant-numeric: tabular-nums }
.name { flex: 1; min-width: 0; font-weight: 500; overflow-wrap: anywhere }

.terms-of-backing { display: grid; gap: 0.6rem; margin: 0; padding: 0 0.25rem; font-size: 0.9rem }
.terms-of-backing li { display: flex; gap: 0.6rem }
.terms-of-backing :global(svg) { flex: none; margin-top: 0.15rem }

/* On a phone the ranking is below the versions, so this keeps an unsaved one in sight. */
.unsaved { display: none }

@media (max-width: 56rem) {
  .pick { width: 4.5rem; padding-inline: 0 }
  .unsaved { display: flex; position: sticky; bottom: 4.5rem; margin-top: 1rem }
}
