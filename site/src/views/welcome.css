.welcome { --machine-width: 6.5rem; max-width: 72rem; gap: 1.25rem }
header { display: grid; gap: 0.9rem; justify-items: start; padding-top: 1rem }
h1 { font-size: clamp(1.7rem, 4vw, 2.5rem); font-weight: 700; line-height: 1.15 }
em { font-style: normal; color: var(--suspect) }
header p { max-width: 46rem; font-size: 1.05rem; color: var(--muted-foreground) }
.assumed { text-align: center; color: var(--muted-foreground) }
.paste {
  display: grid;
  grid-template-columns: minmax(0, 1fr) 20rem;
  gap: 1.5rem;
  align-items: start;
}

@media (max-width: 56rem) {
  .paste { grid-template-columns: minmax(0, 1fr) }
}
