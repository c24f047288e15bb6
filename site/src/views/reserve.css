section { display: grid; gap: 8px }
dl, dd { margin: 0 }
dl, form { display: grid; grid-template-columns: 1fr 1fr; align-items: end; gap: 8px }
dt, label { min-width: 0; color: var(--dim); font-size: 0.85rem; font-weight: 400 }
dd { font-size: 1.25rem; font-weight: 700 }
.kept { color: var(--reserve) }
input { width: 100%; min-width: 0 }
.refusal { margin: 0; font-size: 0.88rem }
.refusal:empty { margin-top: -8px }
button { place-self: end stretch }
