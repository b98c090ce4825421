.category-dialog { width: 34rem }
.emblems { --emblem-size: 100%; display: flex; flex-flow: row nowrap; gap: 1.5% }
.emblems label { position: relative; display: flex; flex: 1; min-width: 0; margin: 0; padding: 0; border-radius: 28% }
.emblems input { position: absolute; inset: 0; width: 100%; height: 100%; margin: 0; opacity: 0; cursor: pointer }
.emblems label:has(:checked) { box-shadow: 0 0 0 2px var(--tone) }
.emblems label:has(:focus-visible) { outline: 2px solid var(--ring); outline-offset: 3px }

.group { display: grid; gap: 0.6rem; padding-top: 0.9rem; border-top: 1px solid var(--border); outline: none }
.group > button { justify-self: start }
h3 { margin: 0; font: 600 0.95rem var(--font-sans) }
h3 small { color: var(--muted-foreground); font-weight: 400 }

.bill-fields {
  display: grid;
  grid-template-columns: minmax(0, 3fr) minmax(0, 2fr) 5.25rem auto;
  gap: 0.25rem 0.375rem;
}

.bill-fields :global(:is(input, select)) { width: 100%; min-width: 0 }
.bill-fields :global(.field-error) { grid-column: 1 / -1; order: 1 }

form .preview {
  margin: 0;
  padding: 0.6rem 0.75rem;
  border-radius: var(--radius);
  background: var(--selected);
  font-size: 0.85rem;
}

/* A bill's name takes a line to itself, which leaves room for all of its amount. */
@media (max-width: 34rem) {
  .bill-fields { grid-template-columns: minmax(0, 1fr) 5.25rem auto }
  .bill-fields > :first-child { grid-column: 1 / -1 }
}
