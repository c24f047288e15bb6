.move, .unmoved { flex-basis: 100%; margin: 3px 0 5px }
.unmoved { color: var(--dim); font-size: 0.82rem }
