.paychecks { display: flex; flex-wrap: wrap; gap: 0.375rem; outline: none }
.paycheck { max-width: 100%; height: auto; text-align: start; white-space: normal; overflow-wrap: anywhere }
.paycheck .muted { font-weight: 400 }
.paycheck :global(svg) { width: 0.75rem; color: var(--muted-foreground) }
