path, circle, ellipse { stroke: var(--ink); stroke-linecap: round; stroke-linejoin: round; stroke-width: 1.5 }

.body { fill: var(--member) }
.face { stroke-width: 4.5 }
.line { fill: none; stroke-width: 2 }
.chrome { fill: none; stroke: #cfd3de; stroke-width: 2.5 }
.wood { stroke: #f0cf9a; stroke-width: 4 }
