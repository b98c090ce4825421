.comparison { display: flex; flex-flow: row wrap; align-items: center; gap: 0.375rem }
.comparison > span { margin-inline-end: 0.25rem; color: var(--muted-foreground); font-size: 0.8125rem }
button { max-width: 100%; height: auto; white-space: normal; overflow-wrap: anywhere }
button[aria-pressed="true"] { box-shadow: inset 0 0 0 1.5px var(--compared) }
small { color: var(--muted-foreground); font-size: inherit }
i { flex: none; width: 1rem; border-top: 2px dashed var(--input) }
[aria-pressed="true"] i { border-color: var(--compared) }
