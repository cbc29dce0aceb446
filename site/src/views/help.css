.help { width: min(44rem, 100vw - 24px); max-width: none }
h2 { outline: none }
p { margin: 8px 0; color: inherit }

.reference { display: grid; grid-template-columns: repeat(auto-fit, minmax(16rem, 1fr)); gap: 16px 28px; margin: 18px 0 }

ul { display: grid; gap: 8px; margin: 0; padding: 0 }
li { display: flex; align-items: center; gap: 12px; margin: 0 }
svg { flex: none; width: 44px; border-radius: 8px }
