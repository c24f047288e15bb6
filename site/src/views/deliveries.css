/* The table takes the panel's color, and is set closer than usual. */
section { --background: var(--panel); --row-background: var(--panel); gap: 4px }
section :global(td) { height: auto; padding-block: 5px }
