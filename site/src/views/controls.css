header { display: flex; flex-wrap: wrap; align-items: center; justify-content: space-between; gap: 8px 16px; margin-bottom: 8px }
hgroup p { margin: 0; color: var(--dim); font-size: 0.85rem }
.row { --gap: 8px; font-size: 0.85rem }

.control { --lane-height: 54px }
.control :global(input) { width: 100%; min-height: 22px; height: 22px; margin: 0; accent-color: var(--gas); --primary: var(--gas); --ring: var(--gas) }
.unavailable { fill: var(--harm); opacity: 0.35 }
.canvas { fill: transparent; cursor: crosshair }
.control :global(svg) { touch-action: pan-y pinch-zoom }
