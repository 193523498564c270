.report { max-width: 68rem }
header { display: flex; flex-wrap: wrap; align-items: center; justify-content: space-between; gap: 0.75rem }
h1 { font-weight: 700 }
section { break-inside: avoid }

.totals { display: grid; grid-template-columns: repeat(auto-fit, minmax(9rem, 1fr)); gap: 0.75rem }
.totals div { display: block }
dt { display: flex; align-items: center; gap: 0.35rem; color: var(--muted-foreground) }
dt i { width: 0.75rem; height: 0.75rem; border-radius: 2px }
dd { font-size: 1.6rem; font-weight: 700 }
dd.cases { color: var(--suspect) }
.shares { display: flex; height: 1.5rem; overflow: hidden; border-radius: 0.35rem; background: var(--secondary) }

.gauge { display: inline-flex; align-items: center; gap: 0.6rem }
.gauge b { font-weight: 500 }
.gauge span { width: clamp(5rem, 14vw, 12rem) }
.gauge i { display: block; height: 0.85rem; border-radius: 2px; background: var(--ring) }
.gauge.cases i { background: var(--suspect) }
