.day-detail { display: grid; gap: 0.4rem; padding-top: 0.7rem; border-top: 1px solid var(--border) }
.heading { display: flex; flex-wrap: wrap; align-items: baseline; justify-content: space-between; gap: 0 1rem }
h3 { margin: 0; font: 600 0.925rem var(--font-sans) }
p, li { color: var(--muted-foreground); font-size: 0.8125rem }
b { color: var(--foreground); font-weight: 600 }
ul { display: flex; flex-wrap: wrap; gap: 0.2rem 1.1rem; margin: 0; padding: 0; list-style: none }
li { margin: 0; overflow-wrap: anywhere }

i {
  display: inline-block;
  width: 0.6rem;
  height: 0.6rem;
  margin-inline-end: 0.35rem;
  border-radius: 2px;
  background: var(--tone);
}

i.pay { --tone: var(--clear) }
i.spending { border-radius: 50% }
.settled b { color: inherit; font-weight: 400 }
