.page {
  display: flex;
  flex-direction: column;
  gap: 0.875rem;
  max-width: 92rem;
  margin: 0 auto;
  padding: 0.875rem clamp(0.5rem, 2vw, 1.75rem) 2rem;
}

main, .budget, .plan { display: grid; grid-template-columns: minmax(0, 1fr); align-items: start; gap: 1rem }

@media (min-width: 64rem) {
  .budget { grid-template-columns: minmax(0, 5fr) minmax(0, 6fr) }

  /* The strip stays in sight, whichever slider is being dragged. */
  .month { position: sticky; top: calc(var(--balance-height) + 0.5rem) }
}
