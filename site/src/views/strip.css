.strip {
  --plot-height: clamp(10rem, 100vh - 38rem, 22rem);
  --headroom: 1.75rem;
  container: strip / inline-size;
  display: grid;
  grid-template-columns: auto minmax(0, 1fr);
}

/* An unseen copy of the scale makes room for its longest amount. */
.strip::before {
  content: attr(data-scale);
  min-width: 2.9rem;
  padding-right: 0.35rem;
  visibility: hidden;
  font-size: 0.7rem;
  white-space: pre;
}

.months { display: flex; flex-flow: row nowrap; align-items: stretch; gap: 0.75rem 0 }
.one-month { display: flex; flex: var(--days) 0 0; flex-direction: column; min-width: 0 }
.chart { position: relative; flex: 1 }

.month-name { color: var(--muted-foreground); font-size: 0.75rem; font-weight: 600; white-space: nowrap }

/* Over just a few days, the name spills to the left, where there's room. */
.added .month-name { align-self: end; min-width: 100%; color: var(--foreground) }

.added .chart {
  border-radius: 0 5px 5px 0;
  background: color-mix(in srgb, var(--foreground) 6%, transparent);
  box-shadow: inset 1px 0 var(--muted-foreground);
}

.added .tick small { display: none }

.backdrop {
  position: absolute;
  inset: var(--headroom) 0 auto;
  height: var(--plot-height);
  pointer-events: none;
}

.tick { position: absolute; inset-inline: 0; border-top: 1px solid var(--border) }
.tick.zero { border-color: var(--foreground) }

.tick small {
  position: absolute;
  right: calc(100% + 0.35rem);
  translate: 0 -50%;
  color: var(--muted-foreground);
  font-size: 0.7rem;
  white-space: nowrap;
}

.days { display: flex; gap: 0; height: 100% }
.bare { --plot-height: 0px; --headroom: 0px }

.day {
  position: relative;
  container: day / inline-size;
  display: flex;
  flex: 1;
  flex-direction: column;
  align-items: center;
  gap: 0;
  min-width: 0;
  margin: 0;
  padding: var(--headroom) 0 0.2rem;
  border-radius: 5px;
  font-size: 0.7rem;
}

.day:hover, .day:has(:checked) { background: color-mix(in srgb, var(--foreground) 8%, transparent) }
.day:has(:focus-visible) { outline: 2px solid var(--ring) }

.day input {
  position: absolute;
  inset: 0;
  z-index: 1;
  width: 100%;
  height: 100%;
  margin: 0;
  opacity: 0;
  cursor: pointer;
}

.plot { position: relative; width: 100%; height: var(--plot-height) }

.past .plot { background: radial-gradient(var(--input) 0.5px, transparent 1px) center / 50% 6px; opacity: 0.6 }
.past .date { text-decoration: line-through }
.settled { opacity: 0.6; filter: grayscale(1) }

.bar {
  position: absolute;
  inset-inline: 9%;
  border-radius: 3px 3px 0 0;
  background: color-mix(in srgb, var(--clear) 42%, var(--card));
}

.payday .bar { background: var(--clear) }
.bar.overdrawn { border-radius: 0 0 3px 3px; background: var(--short); min-height: 2px }

/* It only shrinks where even three days are too narrow for a number and a space. */
.date { margin-block: 0.35rem 0.2rem; color: var(--muted-foreground); font-size: min(1em, 175cqi); white-space: nowrap }
.today .date { color: var(--foreground); font-weight: 700; box-shadow: 0 2px var(--foreground) }

.events { --emblem-size: 100%; display: grid; gap: 2px; width: min(92%, 1.5rem) }
.bill, .pay { display: flex; min-width: 0; border-radius: 28% }
.more { min-width: 0; font-size: 0.65rem; text-align: center; white-space: nowrap }
.bill.unpaid { outline: 2px solid var(--short) }

.pay, .paid {
  align-items: center;
  justify-content: center;
  aspect-ratio: 1;
  border-radius: 50%;
  background: var(--clear);
  color: var(--card);
}

.paid { background: var(--tone) }
:is(.pay, .paid) :global(svg) { width: 65%; height: auto }

.outline { display: block; width: 100%; height: 100%; overflow: visible }

polyline {
  fill: none;
  stroke: var(--compared);
  stroke-dasharray: 5 3;
  stroke-width: 2;
  vector-effect: non-scaling-stroke;
}

.flag {
  --flag: var(--foreground);
  position: absolute;
  top: -0.4rem;
  z-index: 1;
  box-sizing: content-box;
  padding-top: 0.4rem;
  border-left: 1px solid var(--flag);
}

.flag.overdrawn { --flag: var(--short) }

.flag span {
  position: absolute;
  bottom: 100%;
  translate: calc(-1 * var(--along-strip));
  padding: 0.1rem 0.45rem;
  border-radius: 5px;
  background: var(--flag);
  color: var(--card);
  font-size: 0.75rem;
  white-space: nowrap;
}

@container strip (max-width: 28rem) {
  .months { --plot-height: 11rem }
  .long .months { flex-direction: column }
  .long .one-month { flex: none; width: min(100%, 100% * var(--days) / var(--days-in-a-row)) }
  .long .added .month-name { align-self: start }
  .long .added .tick small { display: block }
  .long .flag span { translate: calc(-1 * var(--along-month)) }
}

/* If a day hasn't room for two digits and a space, the numbers are at least three days apart. Today
   and a later month's 1st come first. */
@container day (max-width: 2.8ch) {
  .day:not(.today):is(
    :not(:nth-child(3n + 1)),
    :has(+ .today, + * + .today),
    .today + *,
    .today + * + *,
    .one-month:not(:last-child) :nth-last-child(-n + 2),
    .one-month:has(.today:nth-last-child(-n + 2)) + .added :first-child
  ) .date { visibility: hidden }
}
