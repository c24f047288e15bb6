.lane {
  display: grid;
  grid-template: "label plot scale" var(--lane-height, 38px) / 168px minmax(0, 1fr) 40px;
  gap: 0 6px;
  margin-top: 6px;
}

.label {
  grid-area: label;
  display: flex;
  flex-wrap: wrap;
  align-content: center;
  justify-content: space-between;
  gap: 0 6px;
  padding-right: 6px;
  font-size: 0.9rem;
}
.name { color: var(--dim) }

.plot { grid-area: plot; background: var(--well) }
svg { display: block; width: 100%; height: 100%; overflow: visible }
svg :global(*) { vector-effect: non-scaling-stroke }

.scale {
  grid-area: scale;
  display: flex;
  flex-direction: column;
  justify-content: space-between;
  color: var(--dim);
  font-size: 0.68rem;
  line-height: 1.3;
}

.midnight { stroke: #31446a }
.past, .now, .cursor { pointer-events: none }
.past { fill: #0a111c; opacity: 0.45 }
.now { stroke: var(--foreground); stroke-width: 1.5 }
.cursor { stroke: var(--foreground); stroke-dasharray: 2 3 }
.own { fill: none; stroke: var(--gas); stroke-width: 1.8; stroke-linejoin: round }
.own-fill { fill: var(--gas); opacity: 0.17 }
.advised { fill: none; stroke: var(--advice); stroke-width: 1.6; stroke-dasharray: 5 3 }

.days { --lane-height: auto }
.axis { grid-area: plot; display: grid; grid-template-columns: repeat(3, minmax(0, 1fr)) }
.day { display: grid; align-content: space-between; border-left: 1px solid #31446a }
.day p { display: flex; flex-wrap: wrap; gap: 0 8px; margin: 0; padding: 0 6px; font-size: 0.88rem }
.ticks { display: grid; grid-template-columns: repeat(4, 1fr); color: var(--dim); font-size: 0.72rem }
.ticks span { padding-left: 3px; border-left: 1px solid var(--rule) }
.ticks span:first-child { padding-left: 6px; border: 0 }

@media (max-width: 760px) {
  .lane { grid-template: "label ." auto "plot scale" var(--lane-height, 38px) / minmax(0, 1fr) 36px }
  .label { padding: 2px 0 }
  .day p { flex-direction: column; font-size: 0.75rem }
}
