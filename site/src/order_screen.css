/* Paper can't be scrolled, so a long word has to break before it pushes the quantities off. */
hgroup, .lines { overflow-wrap: anywhere }
.lines .row { flex-wrap: nowrap; min-width: 9rem }

/* A long name mustn't push its backer's version out of sight. */
.recipients :global(td) { overflow-wrap: anywhere }

@media print {
  .screen-only { display: none }

  /* The factory isn't shown the Backers and Spares columns. A column's class misses its heading. */
  .lines :global(tr > :is(:nth-child(4), :nth-child(5))) { display: none }
}
