.controls { display: flex; align-items: center; gap: 18px }
.sliders { display: grid; flex: 1; gap: 10px; min-width: 0 }

label { display: flex; flex-flow: row; align-items: center; gap: 8px }
label span { flex: 0 0 4em }
label input { flex: 1; min-width: 0 }
label b { flex: 0 0 6.8em; white-space: nowrap; font-variant-numeric: tabular-nums; text-align: right }

.primary { flex: 1; font-weight: 700 }

@media (width < 600px), (width < 1000px) and (height < 500px) {
  .sliders { gap: 4px }
  .buttons { gap: 6px; margin-top: 0 }
  label, button { font-size: 0.875rem }
  button { padding-inline: 10px }
}

@media (560px <= width < 1000px) and (height < 500px) {
  .sliders { grid-template-columns: minmax(0, 1fr) auto; column-gap: 14px }
  .buttons { grid-area: 1 / 2 / 3; align-self: center }
  .primary { min-width: 11vw }
}
