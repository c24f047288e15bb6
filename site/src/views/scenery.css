.fades { transition: opacity 0.8s, cx 0.8s linear, cy 0.8s linear }
.star { fill: #cfdcff; opacity: 0.7 }
.sun { fill: #ffe9b0; filter: drop-shadow(0 0 14px #ffd98a) }
.far { fill: #22355a }
.near { fill: #172641 }
.earth { fill: var(--well) }
.turf { fill: #2c4a4e }
.snow { fill: #e4eeff }
.falling { animation: fall 9s linear infinite; animation-play-state: var(--motion) }
.steel { fill: none; stroke: #8fa5c7; stroke-width: 2; stroke-linejoin: round }
.wall { fill: #4a5f85 }
.lights { fill: #ffdf8e; transition: fill 0.5s }
.lights.out { fill: #1a2438 }
.steam { fill: #dbe6f7; opacity: 0.4; transition: opacity 0.5s }
.steam.out { opacity: 0.06 }
.flare { fill: #ffab4a; filter: drop-shadow(0 0 5px #ff8a2a) }
.flag { fill: var(--gas) }
.frontier { stroke: var(--dim); stroke-dasharray: 3 6; opacity: 0.6 }

@keyframes fall { to { transform: translateY(156px) } }
