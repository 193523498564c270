.report { max-width: 68rem }
header {
  display: flex;
  flex-wrap: wrap;
  align-items: center;
  justify-content: space-between;
  gap: 0.75rem;
}
h1 { font-weight: 700 }
section { break-inside: avoid }

.totals { display: grid; grid-template-columns: repeat(auto-fit, minmax(9rem, 1fr)); gap: 0.75rem }
.totals div { display: block }
dt { display: flex; align-items: center; gap: 0.35rem; color: var(--muted-foreground) }
dt i { width: 0.75rem; height: 0.75rem; border-radius: 2px }
dd { font-size: 1.6rem; font-weight: 700 }
dd.cases { color: var(--suspect) }
.shares {
  display: flex;
  height: 1.5rem;
  overflow: hidden;
  border-radius: 0.35rem;
  background: var(--secondary);
}

section :global(tr) { --row-background: var(--card) }
.gauge {
  display: flex;
  flex-direction: row-reverse;
  align-items: center;
  gap: 0.5rem;
  min-width: 11rem;
  padding-inline-start: 1rem;
}
.gauge b { min-width: 5rem; font-weight: 500; text-align: end }
.gauge.cases b { min-width: 3rem }
.gauge span { flex: 1 }
.gauge i { display: block; height: 0.85rem; border-radius: 2px; background: var(--ring) }
.gauge.cases i { background: var(--suspect) }
.crowded .gauge { display: block; min-width: 0; padding: 0 }
.crowded .gauge i { height: 0.3rem }

/* On a phone the rows are cards, which have room for just the figures. */
@media screen and (max-width: 44rem) {
  .gauge, .crowded .gauge { display: inline; padding: 0 }
  .gauge span { display: none }
}
