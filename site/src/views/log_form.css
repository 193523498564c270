.log-form {
  --code-min-height: 10rem;
  --code-max-height: 20rem;
  display: grid;
  grid-template-columns: minmax(0, 1fr);
  gap: 0.75rem;
  max-width: none;
}
.summary { font-weight: 600 }
.unread { padding: 0.75rem 1rem; border-radius: var(--radius); background: var(--warning-soft) }

aside { display: grid; gap: 0.6rem; padding-top: 1.25rem }
aside p, dd { color: var(--muted-foreground) }
dl { display: grid; grid-template-columns: auto 1fr; gap: 0.3rem 1rem; align-items: baseline }
dt { font-family: var(--font-mono, monospace); font-weight: 700; color: var(--foreground) }
