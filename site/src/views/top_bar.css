.top {
  display: flex;
  align-items: center;
  gap: 0.25rem;
  min-height: 3.5rem;
  padding: 0.4rem clamp(0.75rem, 2.5vw, 1.5rem);
  border-bottom: 5px solid;
  border-image: repeating-linear-gradient(135deg, var(--safety-yellow) 0 12px, #1b2327 12px 24px) 5;
  background: #1b2327;
  color: #fff;
}
.wordmark {
  display: flex;
  align-items: center;
  gap: 0.6rem;
  margin-inline-end: 2rem;
  font-size: 1rem;
  font-weight: 700;
}
.wordmark :global(svg) { flex: none; width: 1.5rem; height: 1.5rem; color: var(--safety-yellow) }
.top :global([role="tablist"]) { margin: 0; border: 0; box-shadow: none }

@media (max-width: 64rem) {
  .tool { padding-inline: 0.5rem }
  .tool span { display: none }
}

@media (max-width: 44rem) {
  .top { flex-wrap: wrap; gap: 0.25rem 0 }
  .wordmark { width: 100%; margin: 0.25rem 0 0 }
}
