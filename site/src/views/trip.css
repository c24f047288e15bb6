section { display: grid; gap: 10px; --edge: var(--harm); box-shadow: 0 0 24px #ff787826 }
p { margin: 0; font-size: 0.93rem }
.eyebrow { color: var(--harm) }
.choice { display: grid; gap: 4px; padding: 10px; border-radius: 8px; background: var(--well) }
.who { font-size: 0.82rem }
.promise { color: var(--dim) }
