.queue { margin: 0; padding: 0.4rem; list-style: none }
li { margin: 0 }
.queue-row {
  display: grid;
  grid-template-columns: auto minmax(0, 1fr);
  gap: 0 0.65rem;
  align-items: center;
  width: 100%;
  padding: 0.4rem 0.6rem;
  border-radius: var(--radius);
  text-align: start;
}
.queue-row :global(svg) { grid-row: span 2; width: 1.25rem; height: 1.25rem; color: var(--tone) }
.headline { font-weight: 600; line-height: 1.3; overflow-wrap: anywhere }
.is-waiting .headline { font-weight: 400 }
.when { color: var(--muted-foreground) }
.queue-row:hover { background: var(--secondary) }
.queue-row[aria-current="true"] {
  background: var(--selected);
  box-shadow: inset 0 0 0 1px var(--ring);
}

@media (width >= 64rem) {
  .queue { position: sticky; top: 1rem; max-height: max(20rem, 100dvh - 14.5rem); overflow-y: auto }
}

/* With no room beside the open stoppage, the queue is a row above it. */
@media (width < 64rem) {
  .queue { display: flex; overflow-x: auto }
  li { flex: none; max-width: 20rem }
}
