.help { width: min(48rem, 100vw - 1.5rem); max-width: none }
.columns { --column-width: 13rem; --gap: 12px 28px; align-items: start }
h2 { outline: none }
p { margin: 0 0 10px; color: var(--dim) }
b { color: var(--foreground) }
