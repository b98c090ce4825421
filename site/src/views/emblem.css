.emblem {
  display: inline-grid;
  flex: none;
  place-items: center;
  width: var(--emblem-size, 1.875rem);
  aspect-ratio: 1;
  border-radius: 28%;
  background: color-mix(in srgb, var(--tone) 16%, transparent);
  color: var(--tone);
}

.emblem :global(svg) { width: 62%; height: auto }
