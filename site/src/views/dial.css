.dial { flex: none; width: 132px; max-width: 100%; cursor: crosshair; touch-action: none }
.face { fill: #236b47; stroke: #f6e7c8; stroke-width: 7 }
.mark { fill: none; stroke: rgb(255 255 255 / 0.18); stroke-width: 2 }
.arrow { fill: none; stroke: #ffc145; stroke-linecap: round; stroke-linejoin: round; stroke-width: 8 }

/* On a phone, the dial that's among the greens takes over. */
@media (width < 600px), (width < 1000px) and (height < 500px) {
  :global(.panel) .dial { display: none }
}
