.result { display: grid; grid-template-columns: auto 1fr; align-items: center; gap: 8px 18px }
.buttons { grid-column: 1 / -1 }
button { flex: auto }
h2 { margin: 0; color: #ffd477; font: 700 1.7rem / 1.2 var(--font-heading) }
.verdict { margin: 2px 0 0 }

.disc { flex: none }
.result .disc { animation: spin 4s linear infinite }
.disc-vinyl .wax { fill: #17141c; stroke: #6c6878 }
.disc-gold .wax { fill: #e5b13a }
.disc-platinum .wax { fill: #cdd8e4 }
.groove { fill: none; stroke: rgb(110 100 100 / 0.4) }
.shine { fill: rgb(255 255 255 / 0.3) }

@keyframes spin { to { rotate: 1turn } }
