h3 { font-size: 0.95rem }
.rows { display: grid; grid-template-columns: minmax(0, 1fr); gap: 0.35rem }
.rows > button { justify-self: start }
.machine {
  display: grid;
  grid-template-columns: 6rem minmax(0, 1fr) 10rem 6.5rem 2rem;
  gap: 0.35rem;
}
.machine :is(input, select) { width: 100%; min-width: 0 }
.planned input { flex: none; width: 3.75rem }
.planned input[type="time"] { width: 8.5rem }
footer {
  position: sticky;
  bottom: -1.5rem;
  margin-bottom: -1.5rem;
  padding-bottom: 1rem;
  background: var(--popover);
}
.mistake { margin-inline-end: auto }

@media (max-width: 44rem) {
  .machine { grid-template-columns: 1fr 1fr 2.5rem; margin-bottom: 0.5rem }
  .machine > :nth-child(2) { grid-column: span 2 }
}
