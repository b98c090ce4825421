@import "stet/look";

@palette { color: #0f766e; gray: warm }

:root {
  --radius: 10px;
  --balance-height: 3rem;
  --font-heading: "Iowan Old Style", Charter, Georgia, serif;
  --paper: light-dark(#f6f2ea, #151413);
  --clear: light-dark(#0f766e, #4fd1bf);
  --compared: light-dark(#4338ca, #b4b0ff);
  --short: light-dark(#c2362b, #ff8a7d);
}

html, body {
  background: var(--paper);
  font-variant-numeric: tabular-nums lining-nums;
}

/* A control that gets the focus is scrolled clear of the balance, which stays at the top. */
html { scroll-padding-top: calc(var(--balance-height) + 1rem) }

/* It's kept clear of the Glance view too, which floats at the bottom. */
@media (width < 64rem) {
  html { scroll-padding-bottom: 6rem }
}

.panel {
  display: grid;
  grid-template-columns: minmax(0, 1fr);
  gap: 0.75rem;
  padding: 1.125rem clamp(0.75rem, 3vw, 1.25rem);
  border: 1px solid var(--border);
  border-radius: 16px;
  background: var(--card);
}

.panel > header {
  display: flex;
  align-items: start;
  justify-content: space-between;
  gap: 1rem;
}

.panel > header button { flex: none }
.panel h2 { margin: 0; font: 700 1.35rem / 1.25 var(--font-heading) }
.panel p { margin: 0 }
.panel hgroup p { font-size: 0.85rem }

dialog h2 { font: 700 1.35rem var(--font-heading) }

.field-row {
  display: grid;
  grid-template-columns: repeat(auto-fit, minmax(8.5rem, 1fr));
  align-items: start;
  gap: 0.75rem;
}

/* Each category's drawings take their color from its emblem. */
.emblem-bag { --tone: light-dark(#6b7280, #a3aab8) }
.emblem-home { --tone: light-dark(#8a6447, #c49c7c) }
.emblem-car { --tone: light-dark(#3371c4, #72a7ee) }
.emblem-groceries { --tone: light-dark(#508c2e, #8bc665) }
.emblem-dining { --tone: light-dark(#d4661f, #f79a5c) }
.emblem-power { --tone: light-dark(#b3860b, #e6bd4c) }
.emblem-fun { --tone: light-dark(#8b54c9, #bb92ec) }
.emblem-savings { --tone: light-dark(#168c9e, #58c5d6) }
.emblem-health { --tone: light-dark(#c9447f, #f085b4) }
.emblem-family { --tone: light-dark(#5558c9, #989bf2) }
