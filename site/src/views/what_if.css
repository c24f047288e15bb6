section, .answer { display: grid; gap: 8px }
.pair { display: grid; grid-template-columns: 1fr 1fr; gap: 8px }
label { min-width: 0; color: var(--dim); font-size: 0.85rem; font-weight: 400 }
select { width: 100%; min-width: 0 }
p, h3 { margin: 0; font-size: 0.93rem }
.fix { display: grid; gap: 2px; padding: 8px 10px; border-radius: 8px; background: var(--well) }
