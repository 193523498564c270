@import "stet/look";

@palette { color: #0e6a86; gray: cool }

:root {
  --floor: light-dark(#eef1f3, #101416);
  --safety-yellow: #ffc233;
  --suspect: light-dark(#c23c0a, #ff9160);
  --suspect-soft: light-dark(#fff2ea, #35211a);
  --steel: light-dark(#aab4bb, #566168);
  --hatching: repeating-linear-gradient(135deg, var(--steel) 0 2px, var(--card) 2px 5px);
}

/* A stoppage's status has one color, wherever it's drawn. */
.is-waiting { --tone: light-dark(#d98a00, #f5b43c) }
.is-explained { --tone: light-dark(#0e6a86, #55b9d8) }
.is-unknown { --tone: light-dark(#7a63a8, #b09adf) }
.is-planned { --tone: var(--muted-foreground) }
.swatch { background: var(--tone) }
.swatch.is-planned { background: var(--hatching) }

html, body { background: var(--floor); font-variant-numeric: tabular-nums }
h1, h2, h3, h4, p, dl, dt, dd, figure { margin: 0 }
h2 { font-size: 1.05rem }

main {
  display: grid;
  grid-template-columns: minmax(0, 1fr);
  gap: 1rem;
  max-width: 84rem;
  margin: 0 auto;
  padding: 1.25rem clamp(0.75rem, 2.5vw, 1.5rem) 3rem;
}

.panel {
  padding: clamp(0.8rem, 2.5vw, 1.25rem);
  border: 1px solid var(--border);
  border-radius: 0.75rem;
  background: var(--card);
}

dialog.roomy { width: 46rem; max-width: calc(100vw - 1rem) }
dialog form { max-width: none }
.fields {
  display: grid;
  grid-template-columns: repeat(auto-fit, minmax(11rem, 1fr));
  gap: 0.75rem;
  align-items: start;
}

@media print {
  :root { --floor: #fff; print-color-adjust: exact }
  .screen-only { display: none !important }
}
