/* Paper can't be scrolled, so a long word has to break before it pushes the quantities off. */
hgroup, .lines { overflow-wrap: anywhere }
.lines .row { flex-wrap: nowrap; min-width: 9rem }

@media print {
  .screen-only { display: none }
}
