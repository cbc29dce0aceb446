.help { width: min(44rem, 100vw - 24px); max-width: none }
h2 { outline: none }
p { margin: 8px 0; color: inherit }

.reference { display: grid; grid-template-columns: repeat(auto-fit, minmax(16rem, 1fr)); gap: 16px 28px; margin: 18px 0 }

ul { display: grid; gap: 8px; margin: 0; padding: 0 }
li { display: flex; align-items: center; gap: 12px; margin: 0 }
svg { flex: none; width: 44px; border-radius: 8px }

/* A laptop's screen is short, so the reference goes beside the five paragraphs. */
@media (width >= 1200px) {
  .help[open] { display: grid; grid-template-columns: minmax(0, 1fr) 34rem; column-gap: 36px; width: min(80rem, 100vw - 24px) }
  p { margin: 0 0 8px }
  .reference { grid-area: 2 / 2 / span 5; margin: 0 }
  :is(h2, .primary) { grid-column: 1 / -1; justify-self: start }
}
