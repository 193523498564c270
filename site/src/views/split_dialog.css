/* The margin is half of the slider's thumb, so that the cut lines up with it. */
.whole { position: relative; height: 2rem; margin: 0.5rem 8px }
.cut {
  position: absolute;
  inset-block: -0.5rem;
  border-left: 2px solid var(--foreground);
  translate: -1px;
}
input { width: 100%; margin: 0 }
.turns { display: flex; flex-wrap: wrap; gap: 0.4rem; max-height: 9rem; overflow-y: auto }
.turns button { height: auto; white-space: normal; text-align: start }
.turns [aria-pressed="true"] {
  background: var(--selected);
  box-shadow: inset 0 0 0 1px var(--ring);
}
.part { display: grid; padding: 0.75rem 1rem; overflow-wrap: anywhere }
.part strong { font-size: 1.25rem }
