.help { width: min(36rem, 100vw - 1rem); max-width: none }
h2 { outline: none }
p, dl { display: block; margin: 0.7rem 0 }
dt { margin-top: 0.7rem; font: 600 1.05rem var(--font-heading); color: var(--primary-text) }
dd { margin: 0.1rem 0 0 }
.muted { font-size: 0.85rem }
footer { display: flex; justify-content: end }
