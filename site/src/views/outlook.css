.panel .verdict h2 { font-size: clamp(1.4rem, 2.2vw, 1.9rem) }
.panel .verdict p { font-size: 0.9rem }
.short { color: var(--short) }
.clear { color: var(--clear) }
