.panel .verdict h2 { font-size: clamp(1.4rem, 2.2vw, 1.9rem) }
.panel .verdict p { font-size: 0.9rem }
.short { color: var(--short) }
.clear { color: var(--clear) }
.verdict { min-width: 0; overflow-wrap: anywhere }

.carried { color: var(--muted-foreground); font-size: 0.85rem }
.carried b { color: var(--foreground); font-weight: 600 }

.advice {
  display: flex;
  align-items: center;
  gap: 0.6rem;
  padding: 0.45rem 0.75rem;
  border-radius: var(--radius);
  background: var(--warning-soft);
  font-size: 0.85rem;
}

.advice p { flex: 1; overflow-wrap: anywhere }
.advice :global(svg) { flex: none; color: var(--warning) }
.advice button { background: var(--card) }

@media (max-width: 36rem) {
  .panel > header { flex-direction: column; gap: 0.5rem }
}
