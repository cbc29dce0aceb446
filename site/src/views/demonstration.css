.demonstration { display: flex; align-items: center; gap: 18px }

ol { display: flex; flex-flow: row wrap; gap: 5px; margin: 0 0 10px; padding: 0; list-style: none }
li { margin: 0; padding: 1px 9px; border-radius: 1em; background: #fff2; font-size: 0.8rem }
li[aria-current="true"] { background: var(--paper); color: var(--ink) }

@media (forced-colors: active) {
  li[aria-current="true"] { background: Highlight; color: HighlightText; forced-color-adjust: none }
}

/* On a phone the button comes first, or the page would scroll to it as it takes the focus. */
@media (width < 600px), (width < 1000px) and (height < 500px) {
  .demonstration > div { display: grid; justify-items: start }
  ol { order: 1; margin: 6px 0 0 }
}
