ol { margin: 8px 0 12px; padding: 0; list-style: none }
li { margin: 0; border-top: 1px solid var(--border) }
li button { display: flex; gap: 12px; width: 100%; min-height: 42px; text-align: left }
li button[aria-current="true"] { color: #ffd477 }

.track { opacity: 0.7 }
.title { flex: 1; font: 700 1.05rem var(--font-heading) }

@media (width < 600px) {
  li button { gap: 8px; height: auto; padding-inline: 4px; white-space: normal }
  .best { max-width: 5.5em; text-align: right }
}
