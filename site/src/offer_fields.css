.product-fields { display: grid; grid-template-columns: 1fr 7rem; gap: 1rem; align-items: start }
textarea { min-height: 6rem }

.version-fields {
  display: grid;
  grid-template-columns: 3rem 2fr 3fr 7rem 7rem auto;
  gap: 0.75rem;
  align-items: start;
}

/* This lines the button up with the fields, which have labels above them. */
.version-fields > button { margin-top: 1.65rem }

@media (max-width: 50rem) {
  .version-fields {
    grid-template-columns: 3rem 1fr 1fr 2.75rem;
    padding-top: 1rem;
    border-top: 1px solid var(--border);
  }

  .version-fields > :global(:nth-child(2)) { grid-column: 2 / 4 }
  .version-fields > :global(:nth-child(3)) { grid-column: 1 / -1 }
  .version-fields > :global(:nth-child(4)) { grid-column: 1 / 3 }
  .version-fields > :global(:nth-child(5)) { grid-column: 3 / -1 }
  .version-fields > button { grid-area: 1 / 4 }
}
