section { display: grid; gap: 10px; --edge: #7d6833 }
p, ol, ul { margin: 0; padding: 0 }
.eyebrow { color: var(--advice) }

.phases { display: grid; gap: 3px; list-style: none; font-size: 0.9rem }
.phases li {
  display: grid;
  grid-template-columns: 5.4rem 1fr auto;
  margin: 0;
  padding: 1px 0 1px 8px;
  border-left: 3px solid var(--trend);
}
.phases b { color: var(--trend) }
.phases span:first-of-type { color: var(--dim) }

.verdict { font-size: 0.93rem }
.reduced { padding: 8px 10px; border-radius: 8px; background: #ff78781a }
.keeping { padding: 8px 10px; border-radius: 8px; background: #f59ad314; font-size: 0.93rem }
.cuts, .dips { margin-top: 3px; list-style: none }
.cuts li, .dips li { display: flex; flex-wrap: wrap; align-items: baseline; justify-content: space-between; gap: 0 8px; margin: 0 }
.cuts span, .dips span { font-size: 0.82rem }
.cuts b { color: var(--harm) }
.dips b { color: var(--reserve) }

.extra { margin-top: 3px; color: var(--dim) }

.outcomes { display: grid; grid-template-columns: 1fr 1fr; gap: 8px }
.outcomes > * { display: grid; padding: 6px 10px 8px; border-radius: 0 0 8px 8px; background: var(--well) }
.outcomes small, .outcomes span { color: var(--dim); font-size: 0.85rem }
.outcomes b { font-size: 1.1rem }
.own { border-top: 2px solid var(--gas) }
.advised { border-top: 2px dashed var(--advice) }

.adopted { display: flex; align-items: center; gap: 6px; color: var(--good); font-weight: 600 }
.automatic { color: var(--dim); font-weight: 400 }
