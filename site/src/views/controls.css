.money-field { flex: none; min-width: 6.25rem; font-size: 1rem; font-weight: 600; white-space: nowrap }

/* The room for the longest amount sets the width, along with the field's padding and border. */
.money-field :global(.room)::after { padding-inline: calc(var(--money-padding, 0.5rem) + 2px) }

.money {
  display: block;
  width: 0;
  min-width: 100%;
  height: 2rem;
  min-height: 0;
  padding: 0 var(--money-padding, 0.5rem);
  border-color: var(--border);
  font: inherit;
  text-align: end;
}

.money:disabled { border-color: transparent; background: none; color: inherit; opacity: 1 }
