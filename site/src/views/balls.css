circle { transform-box: fill-box; transform-origin: center }

.ball { fill: var(--member); stroke: white; stroke-width: 5; filter: drop-shadow(0 3px 3px #000b) }
.sinking { animation: sink 0.4s ease-in forwards }

.ring { fill: none; stroke: var(--member); stroke-width: 14; animation: spread 0.6s ease-out forwards }
.splash { stroke: white }

path { fill: none; stroke: white; stroke-linecap: round; stroke-linejoin: round; stroke-width: 9 }
.guide { stroke-dasharray: 0 20 }
.guide.sure { stroke: var(--member); stroke-dasharray: none }
.guide-edge { stroke: rgb(10 35 25 / 0.35); stroke-width: 16 }

.will-rest { fill: rgb(10 35 25 / 0.5); stroke: var(--member); stroke-width: 5 }
.will-drop { fill: none; stroke: var(--member); stroke-width: 9; animation: pulse 0.5s infinite alternate }

@keyframes pulse { to { scale: 1.15 } }
@keyframes sink { to { scale: 0 } }
@keyframes spread { from { scale: 0.2 } to { opacity: 0 } }
