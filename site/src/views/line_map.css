.line-map {
  display: grid;
  grid: auto auto / auto-flow minmax(2.9rem, 1fr);
  overflow-x: auto;
  padding-block: 0.25rem;
  font-size: 0.82rem;
  line-height: 1.3;
  text-align: center;
}
.stand { display: grid; grid: subgrid / minmax(0, 1fr); grid-row: span 2; align-items: start }
.feeders { display: flex; flex-direction: column; align-items: center }
.station {
  display: grid;
  grid-template-columns: minmax(0, 1fr);
  justify-items: center;
  width: 100%;
}
b { font-weight: 500; overflow-wrap: anywhere }
small { font-size: 0.92em; color: var(--muted-foreground) }
.robot .station b { font-weight: 700 }

svg {
  width: min(100%, var(--machine-width, 5rem));
  height: auto;
  overflow: visible;
  stroke: var(--muted-foreground);
  stroke-width: 1.5;
  stroke-linejoin: round;
  stroke-linecap: round;
}
.body { fill: var(--secondary) }
.frame { fill: none; stroke-width: 2 }
.arm { fill: none; stroke: var(--safety-yellow); stroke-width: 7 }
.case { fill: #dfb887; stroke: #96703f; stroke-width: 1 }
.bottle { fill: #b5e2f2; stroke: #3b8dab; stroke-width: 1 }
.lamp { fill: var(--card) }
.lit .lamp { fill: #f5a81c; stroke: #a86d00 }
.blamed .lamp {
  fill: var(--suspect);
  stroke: color-mix(in srgb, var(--suspect) 30%, transparent);
  stroke-width: 7;
}
.blamed .body { fill: var(--suspect-soft) }
.blamed :is(.body, .frame) { stroke: var(--suspect) }
.blamed :is(b, small) { font-weight: 700; color: var(--suspect) }

.belt {
  width: 100%;
  height: 10px;
  margin-block: 1px 0.3rem;
  background: radial-gradient(circle, var(--card) 2px, transparent 2.5px) 0 0 / 12px 10px, var(--belt, var(--steel));
}
.stand:first-child .belt { border-radius: 5px 0 0 5px }
.stand:last-child .belt { border-radius: 0 5px 5px 0 }

/* The rollers run a few turns in the direction that the trouble traveled. */
.on-trail .belt { --belt: var(--suspect) }
@media (prefers-reduced-motion: no-preference) {
  .on-trail .belt { animation: roll 0.5s linear 8 }
  .backward .on-trail .belt { animation-direction: reverse }
}
@keyframes roll { to { background-position: 12px 0 } }

.feeder {
  position: relative;
  width: max-content;
  margin-top: 0.6rem;
  padding: 0.15rem 0.6rem;
  border: 1.5px solid var(--steel);
  border-radius: 1rem;
}
.feeder::before {
  content: "";
  position: absolute;
  bottom: 100%;
  left: 50%;
  height: 0.55rem;
  border-left: inherit;
}
.feeder small { display: block }
.feeder.lit { border-color: #f5a81c }
.feeder.blamed { border-color: var(--suspect); background: var(--suspect-soft) }

@media (max-width: 44rem) {
  .line-map { font-size: 0.62rem }
}
