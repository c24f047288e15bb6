section { display: grid; gap: 10px }

.report { width: min(36rem, 100vw - 1.5rem); max-width: none; --background: var(--popover); --row-background: var(--popover) }
.verdict { margin: 2px 0 8px; font-size: 1.7rem }
.report :global(td.own) { color: var(--gas); font-weight: 700 }
.muted { font-size: 0.88rem }

/* The measures' names wrap, so that a phone has room for all three shifts. */
@media (max-width: 480px) {
  .report :global(td:first-child), .report :global(th) { white-space: normal }
}
