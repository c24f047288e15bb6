section { display: grid; gap: 6px }
section :global([role=tabpanel]) { padding: 4px 0 0 }
form { display: grid; gap: 8px }
label { min-width: 0; color: var(--dim); font-size: 0.85rem; font-weight: 400 }
form :global(input), select { width: 100%; min-width: 0 }
.pair { display: grid; grid-template-columns: 1fr 1fr; align-items: end; gap: 8px }
.stations { display: grid; grid-template-columns: repeat(3, 1fr); gap: 6px; margin-bottom: 8px }
.effect { margin: 0; font-size: 0.88rem }

/* A field that's still empty isn't a mistake. */
form:has(input:placeholder-shown) .effect { color: var(--dim) }
