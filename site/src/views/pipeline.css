figure {
  position: relative;
  min-width: 0;
  margin: 0;
  overflow: hidden;
  border: 1px solid var(--rule);
  border-radius: 12px;
}

svg { display: block; width: 100%; height: auto }

figcaption {
  position: absolute;
  top: 8px;
  left: 8px;
  padding: 2px 10px;
  border-radius: 99px;
  background: #0a111cb8;
  color: var(--foreground);
  font-size: 0.8rem;
}

figcaption.away { background: var(--foreground); color: var(--night) }

text { fill: var(--foreground); font-size: 15px; text-anchor: middle }
.name { fill: #c2cfe4; font-size: 14px }
.sign { paint-order: stroke; stroke: #0a111c99; stroke-width: 4px; stroke-linejoin: round }
.figure { font-size: 16px; font-weight: 700 }
.alarming { fill: var(--harm); stroke: var(--night) }

.pipe { fill: none; stroke: #2b3d5e; stroke-width: 11; stroke-linejoin: round }
.stream { fill: none; stroke: var(--gas); stroke-width: 3; stroke-dasharray: 3 9; stroke-linecap: round }

.hull { fill: #0f1d33; stroke: #4a628d; stroke-width: 2; transition: stroke 0.4s }
.level { fill: var(--gas); opacity: 0.6; filter: drop-shadow(0 0 7px var(--gas)); transition: y 0.4s, height 0.4s }
.pressure { font-size: 19px; font-weight: 700; paint-order: stroke; stroke: #0f1d3388; stroke-width: 3px }
.low .hull { stroke: var(--harm) }
.low .level, .low .pressure { fill: var(--harm) }

.station { --state: var(--good) }
.station.spare { --state: var(--advice) }
.station.stopped { --state: var(--harm) }
.shed { fill: #4a5f85 }
.lamp { fill: var(--state); filter: drop-shadow(0 0 4px var(--state)) }
.shaft { stroke: #2b3d5e; stroke-width: 4 }
.casing { fill: #0f1d33; stroke: #2b3d5e; stroke-width: 5 }
.stopped .casing { stroke: var(--harm) }
.dial { fill: none; stroke: var(--state); stroke-width: 5; transition: stroke-dasharray 0.4s }
.rotor { fill: #a9bbd8 }

/* The caption would cover the gas field in a small picture. */
@media (max-width: 1270px) {
  figure { display: flex; flex-direction: column-reverse; background: var(--well) }
  figcaption { position: static; border-radius: 0 }
}

/* On a phone the picture's words are drawn larger, and moved apart to make room. */
@media (max-width: 760px) {
  svg { margin-bottom: 4px; overflow: visible }
  .name { font-size: 29px }
  .figure, .pressure { font-size: 31px }
  .sign { stroke-width: 7px }
  .place .name { translate: 0 -28px }
  .place .figure { translate: 0 -15px }
  .field .sign { text-anchor: start; transform: translateX(-42px) }
  .border .sign { text-anchor: end; transform: translateX(56px) }
  .station .name { translate: 0 -12px }
  .station .figure { translate: 0 2px }
  .tank .name { translate: 0 10px }
  .tank .pressure { font-size: 29px; translate: 0 3px }
}

/* Nothing in the picture moves while the clock is stopped, so a page that's left open costs nothing. */
figure { --motion: paused }
figure.running { --motion: running }
.stream { animation: stream 0.6s linear infinite; animation-play-state: var(--motion) }
.turning .rotor { animation: turn 1s linear infinite; animation-play-state: var(--motion) }

@keyframes stream { to { stroke-dashoffset: -12 } }
@keyframes turn { to { transform: rotate(1turn) } }
