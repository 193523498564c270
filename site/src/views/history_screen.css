.history { max-width: 76rem }
h1 { font-weight: 700 }
header {
  display: flex;
  flex-wrap: wrap;
  align-items: center;
  justify-content: space-between;
  gap: 0.75rem;
}
.dates { display: grid; grid-template-columns: repeat(2, minmax(0, 11rem)); gap: 0.75rem }
.history :global(tr) { --row-background: var(--card) }

/* These totals run to hundreds of hours. */
.history :global(dl) { grid-template-columns: repeat(auto-fit, minmax(8.75rem, 1fr)) }
.history :global(dd) { font-size: clamp(1.25rem, 2.2vw, 1.6rem) }

/* The causes turn into cards below 48rem. Until there's room for all of their columns, each column
   gives up the padding at its start. */
@media screen {
  @container (48rem <= width < 54rem) {
    .history :global(.crowded table) { min-width: 0 }
    .history :global(.crowded thead th + th) { width: calc(var(--width) - 0.75rem) }
    .history :global(.crowded tr > * + *) { padding-inline-start: 0 }
  }
}

/* Each table's last column has only buttons, and the rest need the sheet's whole width. */
@media print {
  .history { padding: 0 0.75rem }
  .history :global(.panel) { padding-inline: 0; border: 0 }
  .history :global(tr > :last-child) { display: none }
  .history :global(dl) { grid-template-columns: repeat(5, auto) }
  .history :global(dd) { font-size: 1.1rem }
  .history :global(th), .history :global(th *) { white-space: normal }
  .history :global(.crowded th:first-child) { width: 32% }
}
