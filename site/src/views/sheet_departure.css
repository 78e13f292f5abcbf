.departure { padding-block-start: 1.2rem; border-block-start: 3px double var(--rule); overflow-wrap: normal }
h3 { display: flex; align-items: center; gap: 0.6rem; font-size: 1.1rem; overflow-wrap: anywhere; break-after: avoid }
h3 .letter { print-color-adjust: exact }
h4 { margin: 1.1rem 0 0; font-size: 0.95rem; break-after: avoid }
.date { white-space: nowrap }

@media print, (width >= 48rem) {
  .departure :global(:is(tr, td)) { height: auto }
  .departure :global(td) { padding-block: 0.3rem }
  .departure :global(td:nth-child(1)) { width: 7rem; min-width: 0 }
  .departure :global(td:nth-child(2)) { width: 14rem }

  /* Each of a shift's two counts has a line to itself. */
  .missed :global(td:nth-child(2)) { width: 10.5rem; min-width: 0 }
  .missed :global(td:nth-child(4)) { width: 19.5em }
  .effect { white-space: nowrap }
}

/* On a phone each row is a card, and the shift has a line of it to itself. */
@media screen and (width < 48rem) {
  .missed :global(td:nth-child(4)) { flex-basis: 100%; grid-column: 1 / -1 }
}
