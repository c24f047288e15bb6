header { display: flex; flex-wrap: wrap; justify-content: space-between; gap: 4px 16px; margin-bottom: 4px }

.key, .layers { display: flex; flex-wrap: wrap; gap: 0 14px; margin: 0; color: var(--dim); font-size: 0.8rem }
.key span::before { content: ""; display: inline-block; width: 18px; margin-right: 6px; vertical-align: middle }
.key-own::before { border-top: 2px solid var(--gas) }
.key-plan::before { border-top: 2px dashed var(--advice) }
.key-reserve::before { border-top: 2px solid var(--reserve) }
.key-floor::before { height: 10px; background: #ff787866 }

.temperature { --lane-height: 36px }
.temperature polyline { fill: none; stroke: #dbe6f7; stroke-width: 1.5 }
.freezing { stroke: #4a628d; stroke-dasharray: 2 3 }

.demand { --lane-height: 58px }
.layer-homes { --layer: #e59a6b }
.layer-power { --layer: #8a7fc7 }
.layer-border { --layer: #3d6699 }
polygon { fill: var(--layer); shape-rendering: crispEdges }
.layers { gap: 0 7px; font-size: 0.75rem }
.layers span::before {
  content: "";
  display: inline-block;
  width: 7px;
  height: 7px;
  margin-right: 3px;
  background: var(--layer);
}

.storage { --lane-height: 104px; margin-top: 0 }
.in-hand { --lane-height: 84px }
.reserve-level { stroke: var(--reserve); stroke-width: 1.5 }
.on-floor { fill: var(--harm); opacity: 0.4; shape-rendering: crispEdges }

/* The margins line this up with the lanes' plots. */
.phases { position: relative; height: 20px; margin: 6px 46px 0 174px }
.phases small { position: absolute; right: calc(100% + 12px); color: var(--dim); white-space: nowrap }
.phases span {
  position: absolute;
  display: flex;
  flex-wrap: wrap;
  justify-content: center;
  height: 100%;
  overflow: hidden;
  border-bottom: 2px solid var(--trend);
  background: color-mix(in srgb, var(--trend) 14%, transparent);
  color: var(--trend);
  font-size: 0.78rem;
  font-weight: 600;
  line-height: 18px;
  white-space: nowrap;
}

/* A label that's wider than its phase wraps below this strut, where it's wholly out of sight. */
.phases span::before { content: ""; width: 1px; height: 100% }
.phases b { overflow: hidden; font-weight: inherit }

@media (max-width: 760px) {
  .phases { margin: 8px 42px 0 0 }
  .phases span { font-size: 0.65rem }
}
