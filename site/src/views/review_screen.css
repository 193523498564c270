.overview { padding-block: 0.8rem }
header {
  display: flex;
  flex-wrap: wrap;
  align-items: center;
  justify-content: space-between;
  gap: 0.25rem 1rem;
  margin-bottom: 0.6rem;
}
h1 { font-size: 1.15rem; font-weight: 700 }

.review { display: grid; grid-template-columns: minmax(0, 1fr); gap: 1rem; align-items: start }

@media (min-width: 64rem) {
  .review { grid-template-columns: 19.5rem minmax(0, 1fr) }
}
