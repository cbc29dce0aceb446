.masthead {
  position: absolute;
  inset: 14px 0 auto;
  display: flex;
  justify-content: space-between;
  align-items: start;
  width: var(--page-width);
  margin-inline: auto;
}

:is(h1, p) { margin: 0; color: var(--paper) }
h1 { font: 700 2.1rem / 1 var(--font-heading) }
h1 span { display: block; color: #9fe6b0 }
p { margin-top: 6px; font: italic 1.15rem var(--font-heading) }

@media (width < 1000px) {
  .masthead { position: static; padding-top: 10px }
  .buttons { flex-wrap: nowrap; gap: 4px }
  h1 { font-size: 1.3rem }
  p { margin-top: 2px; font-size: 0.9rem }
}

@media (width < 600px), (width < 1000px) and (height < 500px) {
  .masthead { align-items: center; padding-top: 6px }
  .buttons { margin-top: 0 }
  .words { display: none }
  h1 { font-size: min(1.15rem, 5vw) }
  h1 span { display: inline }
  p { font-size: min(0.85rem, 4vw) }
}

@media (560px <= width < 1000px) and (height < 500px) {
  .masthead { position: absolute; top: 0 }
  p { text-shadow: 0 1px 3px var(--ink) }
}
