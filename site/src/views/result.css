.result { display: grid; grid-template-columns: auto 1fr; align-items: center; gap: 8px 18px }
.buttons { grid-column: 1 / -1 }
button { flex: auto }
h2 { margin: 0; color: #ffd477; font: 700 1.7rem / 1.2 var(--font-heading) }
.verdict { margin: 2px 0 0 }

.disc { flex: none }
.result .disc { animation: spin 4s linear infinite }
.disc-vinyl .wax { fill: #17141c; stroke: #6c6878 }
.disc-gold .wax { fill: #e5b13a }
.disc-platinum .wax { fill: #cdd8e4 }
.groove { fill: none; stroke: rgb(110 100 100 / 0.4) }
.shine { fill: rgb(255 255 255 / 0.3) }

@keyframes spin { to { rotate: 1turn } }

/* On a phone, scrolling down to these buttons would leave the next round's greens out of sight. */
@media (width < 600px), (width < 1000px) and (height < 500px) {
  .result { gap: 4px 12px }
  .result .disc { width: 52px }
  h2 { font-size: 1.2rem }
  .verdict, button { font-size: 0.875rem; line-height: 1.3 }
  .buttons { gap: 6px }
  button { padding-inline: 10px }
}

@media (560px <= width < 1000px) and (height < 500px) {
  .result { grid-template-columns: auto 1fr auto }
  .buttons { grid-column: auto }
}
