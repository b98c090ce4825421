.equation { display: flex; flex-wrap: wrap; gap: 0.5rem; margin: 0 }
.equation div { position: relative; flex: auto }
.equation [data-sign] { padding-inline-start: clamp(1.1rem, 3.5vw, 3.25rem) }

.equation [data-sign]::before {
  content: attr(data-sign);
  position: absolute;
  inset: auto auto 0.1rem 0;
  color: var(--muted-foreground);
  font-size: clamp(0.9rem, 3.5vw, 1.2rem);
  line-height: 1.3;
}

dt { color: var(--muted-foreground); font-size: 0.75rem; font-weight: 400 }
dd { margin: 0; font-size: clamp(1rem, 4.5vw, 1.4rem); font-weight: 650; line-height: 1.3; white-space: nowrap }
.short { color: var(--short) }

.shares {
  position: relative;
  display: flex;
  height: 1.125rem;
  overflow: hidden;
  border-radius: 6px;
  background: var(--accent);
}

.shares span { flex: none; background: var(--tone); box-shadow: inset -2px 0 var(--card) }

.overrun {
  position: absolute;
  inset: 0 0 0 auto;
  background: repeating-linear-gradient(135deg, var(--short) 0 3px, var(--card) 3px 6px);
}

.movement {
  display: flex;
  align-items: center;
  justify-content: space-between;
  gap: 0.75rem;
  height: 2.25rem;
  margin-block: -0.125rem -0.5rem;
  outline: none;
  font-size: 0.8125rem;
  line-height: 1.3;
}

.movement p { max-height: 100%; overflow-y: auto }
.movement button { flex: none }

@media (max-width: 30rem) {
  .movement { height: 3.25rem }
}
