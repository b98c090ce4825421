.gone-through {
  display: flex;
  flex-flow: row wrap;
  align-items: center;
  gap: 0.25rem 1rem;
  margin-block: -0.625rem;
  padding-inline: clamp(0rem, 1vw, 0.6rem);
  font-size: 0.85rem;
  outline: none;
  overflow-wrap: anywhere;
}

p { margin: 0; padding-inline: 0.6rem }
b { font-weight: 600 }
.overdue { color: var(--short) }
.early { color: var(--clear) }

.ticks {
  display: grid;
  flex-basis: 100%;
  grid-template-columns: repeat(auto-fill, minmax(min(14rem, 100%), 1fr));
  gap: 0.25rem;
  margin-bottom: 0.5rem;
}

label {
  display: flex;
  align-items: center;
  gap: 0.6rem;
  min-height: 2.75rem;
  margin: 0;
  padding: 0.25rem 0.75rem;
  border: 1px solid var(--border);
  border-radius: var(--radius);
  background: var(--card);
  font-size: inherit;
  font-weight: 400;
  line-height: 1.25;
  cursor: pointer;
}

input { flex: none; margin: 0 }
small { display: block; color: var(--muted-foreground) }

/* A name that took a new line above the ticks would move them under the finger. */
@media (max-width: 48rem) {
  p { order: 1 }
}
