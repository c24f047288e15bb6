header {
  position: sticky;
  top: 0;
  z-index: 5;
  display: flex;
  flex-wrap: wrap;
  align-items: center;
  justify-content: space-between;
  gap: 6px 12px;
  min-height: var(--bar-height);
  padding: 8px 0;
  background: var(--night);
}

.title, .time, .more { display: flex; align-items: center; gap: 8px }
.title > :global(svg) { width: 28px; height: 28px; color: var(--gas) }
h1 { margin: 0; font-size: 1.1rem; line-height: 1.2 }
hgroup p { margin: 0; color: var(--dim); font-size: 0.85rem }

.time { margin-left: auto }
.clock { min-width: 9rem; margin: 0 8px 0 0; color: var(--dim); text-align: right }
.clock b { color: var(--foreground); font-size: 1.5rem }
.play { min-width: 6rem; border-color: var(--gas); color: var(--gas) }

@media (max-width: 1000px) {
  .more span { display: none }
}

@media (max-width: 760px) {
  .time { order: 1; width: 100%; gap: 4px }
  .clock { flex: 1; min-width: 0; margin: 0; font-size: 0.75rem; line-height: 1.1; text-align: left }
  .clock b { display: block; font-size: 1.2rem }
  .play { min-width: 5.5rem }
  header { gap: 6px }
  h1 { font-size: 0.95rem }
}
