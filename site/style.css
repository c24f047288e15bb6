@import "stet/look";

@palette { color: #ffc857; gray: cool }

/* The console is always dark, as a control room is. Blue is gas, amber is advice and red is harm. */
:root {
  color-scheme: dark;
  --font-size: 14px;
  --radius: 8px;
  --night: #0a111c;
  --panel: #111b2b;
  --well: #0c1523;
  --rule: #223049;
  --dim: #93a4bf;
  --gas: #4cc9f0;
  --advice: #ffc857;
  --harm: #ff7878;
  --good: #5fdba7;
  --reserve: #f59ad3;
  --pack: #5fdba7;
  --draw: #c39bff;
  --hold: #93a4bf;
}

/* The look's own surfaces, in the console's blue. */
html.dark {
  --background: #0a111c;
  --card: #111b2b;
  --popover: #152136;
  --muted: #152136;
  --secondary: #1b2a44;
  --accent: #243755;
  --border: #223049;
}

body { font-variant-numeric: tabular-nums }

.panel {
  background: var(--panel);
  border: 1px solid var(--edge, var(--rule));
  border-radius: 12px;
  padding: 14px 16px;
  min-width: 0;
}

.eyebrow {
  margin: 0;
  color: var(--dim);
  font-size: 0.75rem;
  font-weight: 600;
  letter-spacing: 0.07em;
  text-transform: uppercase;
}

.panel .headline { margin: -6px 0 0; font-size: 1.4rem; font-weight: 700; line-height: 1.2 }

.harm { color: var(--harm) }
.good { color: var(--good) }
.trend-pack { --trend: var(--pack) }
.trend-draw { --trend: var(--draw) }
.trend-hold { --trend: var(--hold) }

@media (prefers-reduced-motion: reduce) {
  * { animation: none !important; transition: none !important }
}
