.bulletin {
  display: flex;
  align-items: baseline;
  gap: 2px 12px;
  margin-bottom: 12px;
  padding: 8px 14px;
  border: 1px solid var(--rule);
  border-radius: 12px;
  background: var(--panel);
  transition: background 0.4s, border-color 0.4s;
}

/* News stops the clock, so it stays in sight however far the page has been scrolled. */
.fresh {
  position: sticky;
  top: var(--bar-height);
  z-index: 4;
  border-color: #8fa5c7;
  background: #1d2d4a;
  font-weight: 600;
}

.bulletin > div { display: flex; flex-wrap: wrap; gap: 0 16px }
time { flex: none; color: var(--gas); font-weight: 600 }
p { margin: 0 }
.item :global(svg) { margin-right: 6px; vertical-align: -0.15em }

@media (max-width: 760px) {
  .bulletin { flex-direction: column }
}
