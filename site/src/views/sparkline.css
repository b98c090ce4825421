.sparkline { display: block; flex: none; width: clamp(8rem, 16vw, 15rem); max-width: 100%; height: 2.5rem }
rect { fill: color-mix(in srgb, var(--clear) 55%, var(--card)) }
rect.below { fill: var(--short) }
rect.added { opacity: 0.55 }
