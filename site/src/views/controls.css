.controls { display: flex; align-items: center; gap: 18px }
.sliders { display: grid; flex: 1; gap: 10px; min-width: 0 }

label { display: flex; flex-flow: row; align-items: center; gap: 8px }
label span { flex: 0 0 4em }
label input { flex: 1; min-width: 0 }
label b { flex: 0 0 6.8em; white-space: nowrap; font-variant-numeric: tabular-nums; text-align: right }

.primary { flex: 1; font-weight: 700 }
