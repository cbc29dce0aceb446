.controls { display: flex; align-items: center; gap: 18px }
.sliders { display: grid; flex: 1; gap: 10px; min-width: 0 }

label { display: flex; flex-flow: row; align-items: center; gap: 8px }
label span { flex: 0 0 4em }
label input { flex: 1; min-width: 0 }
label b { flex: 0 0 6.8em; white-space: nowrap; font-variant-numeric: tabular-nums; text-align: right }

/* The buttons keep to one row, and their words take two lines where they have to. */
.buttons { flex-wrap: nowrap; container-type: inline-size }
button { flex: auto; min-width: min-content; padding: 3px 6px; line-height: 1.1; white-space: normal }
.primary { flex: 8 0 4em; font-weight: 700 }

@media (width < 600px), (width < 1000px) and (height < 500px) {
  .sliders { gap: 4px }
  .buttons { gap: 6px; margin-top: 0 }
  label, button { font-size: 0.875rem }
}

@media (560px <= width < 1000px) and (height < 500px) {
  .sliders { grid-template-columns: minmax(15rem, 1fr) minmax(0, 1.15fr); column-gap: 14px }
  .buttons { grid-area: 1 / 2 / 3; align-self: center }
}

/* Here there's only just room for all five. */
@container (width < 23rem) {
  button { padding-inline: clamp(1px, (100cqi - 16.5rem) / 12, 6px); font-size: 0.8125rem }
}
