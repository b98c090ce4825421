.glance {
  position: sticky;
  bottom: 0.5rem;
  z-index: 2;
  display: flex;
  align-items: center;
  justify-content: space-between;
  padding: 0.5rem 1rem;
  border: 1px solid var(--border);
  border-radius: 16px;
  background: var(--popover);
  box-shadow: 0 4px 20px #0003;
}

small { display: block; color: var(--muted-foreground) }
b { color: var(--clear); font-size: 1.2rem }
b.short { color: var(--short) }

@media (min-width: 64rem) {
  .glance { display: none }
}
