.alarm-chart { --track: 58%; position: relative; font-size: 0.85rem }
h4 { padding: 0.3rem 0.4rem; font-size: 0.8rem; color: var(--muted-foreground) }
time, small { color: var(--muted-foreground) }
small { display: block; font-size: 0.75rem }
i { position: absolute }

.lane {
  display: grid;
  grid-template-columns: 4.5rem minmax(0, 1fr) var(--track);
  align-items: center;
  padding-block: 0.15rem;
  border-radius: 0.35rem;
  line-height: 1.3;
  overflow-wrap: anywhere;
}
.lane time { padding-inline-start: 0.4rem }
.track { position: relative; height: 0.55rem }
.alarm-bar {
  inset-block: 0;
  min-width: 3px;
  border-radius: 3px;
  background: var(--muted-foreground);
}
.after { color: var(--muted-foreground) }
.after .alarm-bar { background: var(--steel); opacity: 0.6 }
.suspect { background: var(--suspect-soft) }
.suspect .alarm-name { font-weight: 700; color: var(--suspect) }
.suspect .alarm-bar { background: var(--suspect) }

.halt {
  margin-block: 0.35rem;
  padding-block: 0.45rem;
  border-block: 1px solid var(--border);
  border-radius: 0;
}
.halt .track { height: 1.4rem }
.standstill { inset-block: 0; min-width: 2px; border-radius: 2px }
.restart {
  position: absolute;
  top: 50%;
  display: grid;
  padding: 2px;
  border-radius: 50%;
  background: var(--foreground);
  color: var(--card);
  translate: -50% -50%;
}
.restart :global(svg) { width: 0.75rem; height: 0.75rem }

.overlay {
  position: absolute;
  inset: 0 0 0 auto;
  z-index: 1;
  width: var(--track);
  pointer-events: none;
}
.stop-line { inset-block: 0; border-left: 1.5px solid var(--foreground) }

@media (max-width: 44rem) {
  .alarm-chart { --track: 32%; font-size: 0.78rem }
  .lane { grid-template-columns: 3.9rem minmax(0, 1fr) var(--track) }
}
