ol { margin: 8px 0 12px; padding: 0; list-style: none }
li { margin: 0; border-top: 1px solid var(--border) }
li button { display: flex; gap: 12px; width: 100%; height: auto; min-height: 42px; text-align: left; white-space: normal }

.track { opacity: 0.7 }
.title { flex: 1; font: 700 1.05rem var(--font-heading) }
.best { text-align: right }

@media not (forced-colors: active) {
  li button[aria-current="true"] { color: #ffd477 }
}

@media (width < 600px) {
  li button { gap: 8px; padding-inline: 4px }
  .best { max-width: 5.5em }
}
