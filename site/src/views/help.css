.help { width: min(48rem, 100vw - 1.5rem); max-width: none }
.parts { display: grid; gap: 0 32px; align-items: start }
h2 { outline: none }
p { margin: 0 0 10px; color: var(--dim) }
b { color: var(--foreground) }

@media (min-width: 700px) {
  .parts { grid-template-columns: 1fr 13rem }
}
