.masthead {
  position: absolute;
  inset: 14px 0 auto;
  display: flex;
  justify-content: space-between;
  align-items: start;
  width: var(--page-width);
  margin-inline: auto;
}

:is(h1, p) { margin: 0; color: var(--paper) }
h1 { font: 700 2.1rem / 1 var(--font-heading) }
h1 span { display: block; color: #9fe6b0 }
p { margin-top: 6px; font: italic 1.15rem var(--font-heading) }

@media (width < 1000px) {
  .masthead { position: static; padding-top: 10px }
  .buttons { flex-wrap: nowrap; gap: 4px }
  h1 { font-size: 1.3rem }
  p { margin-top: 2px; font-size: 0.9rem }
}

@media (width < 600px) {
  .words { display: none }
}
