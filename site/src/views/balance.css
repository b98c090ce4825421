.balance {
  position: sticky;
  top: 0;
  z-index: 3;
  display: flex;
  align-items: center;
  gap: 0.625rem;
  min-height: var(--balance-height);
  padding: 0.25rem clamp(0.75rem, 3vw, 1.25rem);
  border: 1px solid var(--border);
  border-radius: 12px;
  background: var(--card);
}

.balance > :global(svg) { flex: none; color: var(--clear) }
.balance > :global(button) { flex: none }
p { display: flex; flex-wrap: wrap; align-items: baseline; gap: 0 0.4rem; margin: 0; line-height: 1.2 }
b { font-size: 1.15rem }
span { color: var(--muted-foreground); font-size: 0.85rem }

@media (max-width: 30rem) {
  .balance > :global(svg) { display: none }
  p { flex: 1; flex-direction: column }
  span { font-size: 0.75rem }
}
