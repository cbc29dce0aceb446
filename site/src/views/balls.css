circle { transform-box: fill-box; transform-origin: center }

.ball { fill: var(--member); stroke: white; stroke-width: 5; filter: drop-shadow(0 3px 3px #000b) }
.sinking { animation: sink 0.4s ease-in forwards }

.ring { fill: none; stroke: var(--member); stroke-width: 14; animation: spread 0.6s ease-out forwards }
.splash { stroke: white }

@keyframes sink { to { scale: 0 } }
@keyframes spread { from { scale: 0.2 } to { opacity: 0 } }
