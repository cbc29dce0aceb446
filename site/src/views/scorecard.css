.scorecard { padding: 8px 16px; border-radius: 14px; background: var(--paper); color: var(--ink) }

header { display: flex; flex-wrap: wrap; justify-content: space-between; align-items: baseline; gap: 0 12px }
h2 { margin: 0; font: 700 1.2rem / 1.5 var(--font-heading) }
.totals { margin: 0 }
.totals b { font-size: 1.15rem }
small { color: #6b5f58; font-style: italic }
.wait { margin-right: 0.3em }

.scorecard :global(:is(div, table, tr, th, td)) { border: 0; background: none; box-shadow: none }
.scorecard :global(table) { width: 100%; min-width: 0; table-layout: fixed }
.scorecard :global(:is(th, td)) { height: 27px; padding: 0 8px 0 0; text-align: left; white-space: nowrap }
.scorecard :global(td) { border-top: 1px solid #e3d5b5 }
.scorecard :global(th:nth-child(1)) { width: 20% }
.scorecard :global(th:nth-child(3)) { width: 17% }

.journey { display: flex; align-items: center; overflow: hidden }
.journey i { flex: 0 1 18px; height: 7px; background: linear-gradient(to right, var(--member) 85%, #0000 0) }
.journey .arriving { flex: none; width: 16px; height: 16px; margin-right: 2px; border: 2px solid; border-radius: 50%; background: var(--member) }
.journey .waiting { background: radial-gradient(circle, var(--dot, #8d8074) 2px, #0000 2.5px) }

/* High contrast would leave these gradients out. */
@media (forced-colors: active) {
  .journey i:not(.arriving) { --member: CanvasText; --dot: CanvasText; forced-color-adjust: none }
}

@media (width < 600px) {
  .scorecard { padding-inline: 12px }
  small { display: none }
  .scorecard :global(th:nth-child(1)) { width: 27% }
  .scorecard :global(th:nth-child(3)) { width: 31% }
  .scorecard :global(th:nth-child(4)) { width: 18% }
}
