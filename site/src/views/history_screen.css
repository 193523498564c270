.history { max-width: 76rem }
h1 { font-weight: 700 }
header {
  display: flex;
  flex-wrap: wrap;
  align-items: center;
  justify-content: space-between;
  gap: 0.75rem;
}
.dates { display: grid; grid-template-columns: repeat(2, minmax(0, 11rem)); gap: 0.75rem }
section :global(tr) { --row-background: var(--card) }
