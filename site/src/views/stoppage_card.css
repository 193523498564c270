.stoppage { display: grid; grid-template-columns: minmax(0, 1fr); gap: 1.1rem; outline: none }
header { display: flex; flex-wrap: wrap; justify-content: space-between; gap: 0.5rem 2rem }
h2, dd { font-size: 1.25rem; font-weight: 700; line-height: 1.3 }
h3 { font-size: 1.35rem; font-weight: 700; overflow-wrap: anywhere }
small, dt { display: block; font-size: 0.8rem; color: var(--muted-foreground) }
.figures { display: flex; flex-wrap: wrap; gap: 0.5rem 1.75rem }
.figures div { display: block }

.verdict {
  display: grid;
  gap: 0.7rem;
  padding: 0.9rem 1.1rem;
  border: 1px solid color-mix(in srgb, var(--tone) 45%, var(--card));
  border-radius: 0.6rem;
  background: color-mix(in srgb, var(--tone) 7%, var(--card));
}

/* Room for two lines keeps the buttons still from one stoppage to the next. */
.verdict p { min-height: 2lh; max-width: 44rem; margin-top: 0.3rem }

.note {
  display: flex;
  align-items: center;
  gap: 0.5rem;
  padding: 0.4rem 0.6rem;
  border-radius: var(--radius);
  background: var(--secondary);
  margin-top: -0.6rem;
  overflow-wrap: anywhere;
}
.note.hint { background: var(--selected) }
