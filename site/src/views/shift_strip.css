.strip { margin-inline: 0.5rem }
svg { display: block; width: 100%; height: 0.9rem; margin-bottom: 0.4rem }
line { stroke: var(--suspect); stroke-opacity: 0.65; vector-effect: non-scaling-stroke }
.band { position: relative; height: 1.5rem; border-radius: 3px; background: var(--secondary) }
.band button {
  position: absolute;
  inset-block: 0;
  min-width: 4px;
  min-height: 0;
  padding: 0;
  border-radius: 2px;
  background: none;
}
.band button[aria-current="true"] { outline: 2px solid var(--foreground); outline-offset: 2px }
.hours { position: relative; height: 1rem; margin-top: 0.3rem }
time {
  position: absolute;
  translate: -50%;
  font-size: 0.75rem;
  color: var(--muted-foreground);
  white-space: nowrap;
}

.legend {
  display: flex;
  flex-wrap: wrap;
  gap: 0.1rem 0.9rem;
  margin: 0;
  padding: 0;
  font-size: 0.78rem;
  color: var(--muted-foreground);
}
li { display: flex; align-items: center; gap: 0.3rem; margin: 0 }
li i { width: 0.7rem; height: 0.7rem; border-radius: 2px }
li .tick { width: 2px; background: var(--suspect) }

@media (max-width: 44rem) {
  time:nth-child(even) { display: none }
}
