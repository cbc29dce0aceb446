path { stroke-linejoin: round }

.rail-shadow { stroke: rgb(0 0 0 / 0.28); stroke-width: 30; translate: 0 7px }
.rail { stroke: #f6e7c8; stroke-width: 26 }
.grass { fill: #2f9158 }
.mown { fill: #36995f }

.sand { fill: #e8c57d; stroke: #e8c57d }
.ice { fill: #b9e4ee; stroke: #b9e4ee }
.water { fill: #2470bd; stroke: #2470bd }

.grains, .glints, .ripples, .slope path, .pole { fill: none; stroke-linecap: round; stroke-width: 5 }
.grains { stroke: #bf9647; stroke-width: 7 }
.glints { stroke: white }
.ripples { stroke: #8cc6f7 }

.slope rect { fill: #1d6e48 }
.slope path { stroke: #7fd39b; stroke-width: 7 }

.shell { fill: #d6393f }
.lugs { fill: none; stroke: #ffe9b0; stroke-width: 8; stroke-dasharray: 0.25 0.75 }
.skin { fill: #fffaf0; stroke: #9b9aa6; stroke-width: 3 }

.tee { fill: none; stroke: rgb(255 255 255 / 0.3); stroke-width: 4 }
.cup { fill: #0c1f19; stroke: #d8f3d2; stroke-width: 4 }
.pole { stroke: white }
.flag { fill: var(--member); stroke: var(--ink); stroke-width: 3 }
.ornament { opacity: 0.8 }
