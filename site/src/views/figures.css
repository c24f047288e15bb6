section { display: grid; gap: 8px }
p, dl, dd, ol { margin: 0; padding: 0 }
dt { color: var(--dim); font-weight: 400 }

.crossed { margin-top: -4px; color: var(--dim) }
.crossed b { color: var(--foreground); font-size: 1.4rem }
.meter { position: relative; height: 10px; border-radius: 5px; background: var(--rule) }
.done { height: 100%; border-radius: 5px; background: var(--gas); transition: width 0.3s }
.pace { position: absolute; top: -3px; width: 3px; height: 16px; background: var(--foreground); transition: left 0.3s }
.prospect { font-size: 0.93rem }

.so-far { display: grid; grid-template-columns: 1fr 1fr; padding-top: 8px; border-top: 1px solid var(--rule) }
.so-far dt { font-size: 0.85rem }
.so-far dd { font-size: 1.25rem; font-weight: 700 }

.balance dl { display: grid; gap: 2px; font-size: 0.93rem }
.balance dl > div { display: flex; justify-content: space-between }
.sum { margin-top: 3px; padding-top: 4px; border-top: 1px solid #4a628d; font-weight: 700 }
.sum dt { color: inherit; font-weight: inherit }

ol { display: grid; gap: 6px; max-height: 260px; overflow-y: auto; font-size: 0.88rem; list-style: none }
li { display: grid; grid-template-columns: 4.9rem 1fr; margin: 0 }
time { color: var(--dim) }
