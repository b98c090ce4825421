.masthead { display: flex; flex-wrap: wrap; align-items: center; gap: 0.5rem 1.5rem }

h1 { display: flex; align-items: center; gap: 0.6rem; margin: 0; font-size: 1.5rem }

h1 :global(svg) {
  width: 2rem;
  height: 2rem;
  padding: 0.4rem;
  border-radius: 9px;
  background: var(--primary);
  color: var(--primary-foreground);
}

.tools { display: flex; gap: 0.125rem; margin-inline-start: auto }

.example {
  display: flex;
  flex: 1;
  align-items: center;
  justify-content: end;
  gap: 0.375rem;
  font-size: 0.85rem;
}

.example span { margin-inline-end: 0.25rem; color: var(--muted-foreground) }
.example button { flex: none }

@media (max-width: 64rem) {
  .example { flex-basis: 100%; justify-content: start; order: 1 }
}

@media (max-width: 30rem) {
  .masthead { gap: 0.25rem 0.5rem }
  h1 { font-size: 1.3rem }
}
