.money {
  flex: none;
  width: 6.25rem;
  height: 2rem;
  min-height: 0;
  padding: 0 0.5rem;
  border-color: var(--border);
  font-size: 1rem;
  font-weight: 600;
  text-align: end;
}

.money:disabled { border-color: transparent; background: none; color: inherit; opacity: 1 }
