.lines .row { flex-wrap: nowrap }

@media print {
  .screen-only { display: none }
}
