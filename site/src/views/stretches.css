.stretches {
  display: grid;
  grid-template-columns: repeat(auto-fit, minmax(11rem, 1fr));
  gap: 0.5rem;
  margin: 0;
  padding: 0;
  list-style: none;
}

li {
  --tone: var(--clear);
  margin: 0;
  padding: 0.55rem 0.75rem;
  border-radius: var(--radius);
  background: color-mix(in srgb, var(--tone) 9%, transparent);
  font-size: 0.78rem;
}

li.short { --tone: var(--short) }
.span { display: flex; flex-wrap: wrap; justify-content: space-between; gap: 0 0.5rem }
.span span, .figures { color: var(--muted-foreground) }

.outcome {
  display: flex;
  align-items: center;
  gap: 0.35rem;
  padding-block: 0.15rem;
  color: var(--tone);
  font-size: 0.925rem;
  font-weight: 650;
  overflow-wrap: anywhere;
}
