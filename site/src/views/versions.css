.versions { outline: none }
.versions > header { flex-wrap: wrap }
.versions :global(tr) { --row-background: var(--card) }

/* Each column is as wide as its amounts need. */
.versions :global(table) { table-layout: auto }

form { display: flex; flex-flow: row nowrap; align-items: center; gap: 0.5rem; max-width: 100% }
form input { width: 14rem; min-width: 0 }

.name { margin-inline-end: 0.5rem; overflow-wrap: anywhere }
.other-pay { display: block; color: var(--warning); font-size: 0.8125rem; font-weight: 400 }
.tightest b { color: var(--clear); font-size: 1.05rem }
.tightest b.short { color: var(--short) }
.actions { display: flex; align-items: center; justify-content: end; gap: 0.25rem }
