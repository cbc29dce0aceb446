@import "stet/look";

@palette { color: #ffc145; gray: cool }

:root {
  --font-heading: "Iowan Old Style", "Palatino Linotype", Georgia, serif;
  --ink: #221a2e;
  --paper: #fdf4df;
  --ground: #11292e;
  --panel: #1b3a40;

  /* The greens shrink on a short screen, so that the controls stay in sight. */
  --page-width: min(100vw - 32px, max(1000px, (100dvh - 268px) * 2.25), 1700px);
}

body, main.dark { background: var(--ground) }
main { min-height: 100dvh; padding-bottom: 12px }

/* Each bandmate has a color of their own, and another for the land around their green. */
.member-marge { --member: #ff8fc0; --homeland: #1f7a86 }
.member-dex { --member: #ffc94d; --homeland: #4b4870 }
.member-ola { --member: #c4a2ff; --homeland: #6b6a33 }
.member-juno { --member: #62e0ee; --homeland: #234f7d }
.member-rory { --member: #ff8657; --homeland: #7391ab }

.sky { position: relative; overflow: hidden; background: linear-gradient(#1d1b45, #4d2f68 42%, #c9606a 64%, #f7a86b 76%) }

.course, .deck { display: grid; gap: 12px; width: var(--page-width); margin-inline: auto }
.course { grid-template-columns: repeat(5, minmax(0, 1fr)) }
.deck { grid-template-columns: repeat(2, minmax(0, 1fr)); margin-top: 12px }

.panel {
  display: grid;
  align-content: space-between;
  gap: 8px;
  padding: 12px 16px;
  border-radius: 14px;
  background: var(--panel);
}

dialog { --border: #fff2; background: var(--panel) }
dialog h2 { font: 700 1.4rem var(--font-heading) }

/* In high contrast, Stet's look highlights a button that's pressed or current. The browser leaves
   that one's colors alone, so ours mustn't apply. */
@media not (forced-colors: active) {
  .buttons > button:not(.primary, .ghost) { background: #ffffff1c; color: var(--paper) }
  .buttons > button:not(.primary, .ghost):enabled:hover { background: #fff3 }
}

@media (forced-colors: active) {
  button:is([aria-pressed="true"], [aria-current="true"]) { border-color: ButtonText; outline-color: ButtonText }
}

.buttons { display: flex; flex-wrap: wrap; gap: 8px; margin-top: 4px }
.news { margin: 0; color: var(--paper); font: italic 1.05rem / 1.3 var(--font-heading) }
.interval { padding: 20vh 16px; font-size: 1.4rem; text-align: center }

@media (width < 1000px) {
  .deck { grid-template-columns: minmax(0, 1fr) }
}

/* On a phone the greens take two rows, and the dial fills the sixth place. The clubhouse gets the
   height that the title, the greens and the controls leave. */
@media (width < 600px), (width < 1000px) and (height < 500px) {
  :root {
    --page-width: calc(100vw - 16px);
    --clubhouse-height: clamp(46px, 100svh - var(--page-width) * 0.91 - 268px, var(--page-width) * 0.35);
  }

  .course { grid-template-columns: repeat(3, minmax(0, 1fr)); gap: 6px }
  .deck { gap: 8px; margin-top: 6px }
  .panel { gap: 4px; padding: 6px 10px }

  /* The news comes last, so that a long line of it can't push Putt off the screen. */
  .news { order: 1; font-size: 0.9rem }

  /* Toasts and notices go over the title, since at the foot of the screen they'd hide Putt. */
  .messages, #notices { --toasts-inset: 6px auto auto 8px; width: min(var(--page-width) - 150px, 32rem); font-size: 0.85rem }
  #notices { inset: var(--toasts-inset); margin: 0 }
}

/* On a phone that's on its side, they take one row, and the clubhouse is beside the title. */
@media (560px <= width < 1000px) and (height < 500px) {
  :root {
    --page-width: min(100vw - 16px, max(620px, (100svh - 172px) * 4.1));
    --clubhouse-height: clamp(56px, 100svh - var(--page-width) * 0.24 - 116px, var(--page-width) * 0.14);
  }

  .course { grid-template-columns: repeat(5, minmax(0, 1fr)) minmax(0, 0.7fr) }
}

@media (prefers-reduced-motion: reduce) {
  * { animation-duration: 0s !important; transition: none !important }
}
