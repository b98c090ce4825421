.category {
  --hatch: repeating-linear-gradient(
    135deg, var(--tone) 0 2px, color-mix(in srgb, var(--tone) 25%, var(--card)) 2px 5px
  );
  flex: 1;
  min-width: 0;
}

.heading, .label, .controls { display: flex; align-items: center; gap: 0.125rem }

/* A wide field goes on a line of its own. Nothing that a drag changes bears on that. */
.heading { flex-wrap: wrap; padding-inline-start: 6px }
.label { flex: 1 1 10rem; min-width: 0 }
.controls { margin-inline-start: auto }

.title {
  display: flex;
  flex: 1;
  align-items: baseline;
  gap: 0 0.6rem;
  min-width: 0;
  padding-inline: 0.45rem 0.25rem;
}

h3, .standing { max-width: 100%; overflow: hidden; text-overflow: ellipsis; white-space: nowrap }
h3 { margin: 0; font: 600 0.95rem var(--font-sans) }
.standing { color: var(--muted-foreground); font-size: 0.75rem }

.change {
  margin-inline-end: 0.25rem;
  padding: 0.05rem 0.45rem;
  border-radius: 1rem;
  background: color-mix(in srgb, var(--tone) 20%, transparent);
  font-size: 0.75rem;
  font-weight: 600;
  white-space: nowrap;
}

.heading :global(button) { width: 2rem; min-width: 0; height: 2rem; min-height: 0; flex: none }
.heading :global(button:not([aria-pressed="true"])) { color: var(--muted-foreground) }

.details {
  display: flex;
  justify-content: space-between;
  gap: 1rem;
  padding-inline: 6px;
  color: var(--muted-foreground);
  font-size: 0.75rem;
}

.contents { overflow-wrap: anywhere }
.floor { flex: none }

/* This swatch is the key to the hatched part of the slider. */
.floor::before {
  content: "";
  display: inline-block;
  width: 0.85rem;
  height: 0.55rem;
  margin-inline-end: 0.3rem;
  border-radius: 2px;
  background: var(--hatch);
}

@media (max-width: 36rem), (min-width: 64rem) and (max-width: 78rem) {
  .title { flex-direction: column }
  .standing { line-height: 1.1 }
}

@media (max-width: 30rem) {
  .change { display: none }
  .label { flex-basis: 6.5rem }
  .heading :global(.money-field) { --money-padding: 0.3rem; min-width: 5.5rem }
}
