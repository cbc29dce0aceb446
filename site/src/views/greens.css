.course { user-select: none; -webkit-user-select: none }
.ready { cursor: grab }
.ready:active { cursor: grabbing }

.elastic { position: fixed; inset: 0; z-index: 5; height: 100%; pointer-events: none }
.elastic :is(circle, line) { fill: none; stroke: #fffc; stroke-linecap: round; stroke-width: 3 }
.elastic text { fill: white; stroke: var(--ink); stroke-width: 4; paint-order: stroke; font-weight: 700 }

.green {
  touch-action: none;
  position: relative;
  margin: 0;
  overflow: hidden;
  border-radius: 14px;
  background: var(--homeland);
  box-shadow: 0 8px 20px rgb(0 0 0 / 0.35);
}

figcaption {
  display: flex;
  justify-content: space-between;
  align-items: baseline;
  margin: 0;
  padding: 2px 12px;
  background: var(--member);
  color: var(--ink);
  font-size: 0.8rem;
  white-space: nowrap;
}

figcaption strong { font: 700 1.05rem / 1.4 var(--font-heading) }

svg { display: block; width: 100% }

.terrain { transition: opacity 0.4s }
.arrived { background: color-mix(in srgb, var(--homeland) 35%, var(--ground)) }
.arrived .terrain { opacity: 0.35 }
.trail { fill: none; stroke: var(--member); stroke-linecap: round; stroke-linejoin: round; stroke-width: 8 }

.stamp {
  position: absolute;
  inset: auto 10% 5%;
  margin: 0;
  padding: 0.4em;
  border: 2px solid;
  border-radius: 10px;
  background: var(--ink);
  color: var(--member);
  font: 700 clamp(0.8rem, 1.2vw, 1.1rem) / 1.2 var(--font-heading);
  text-align: center;
  rotate: -4deg;
  animation: stamp 0.25s ease-in;
}

@keyframes stamp { from { opacity: 0; scale: 1.8 } }

.sixth-place { display: none; place-items: center }

@media (width < 600px), (width < 1000px) and (height < 500px) {
  .sixth-place { display: grid }
  .green { border-radius: 10px }
}

/* Here the greens are too narrow for full-sized captions. */
@media (width < 740px), (width < 1000px) and (height < 500px) {
  figcaption { padding: 0 4%; font-size: 0.6rem }
  figcaption strong { font-size: 0.85rem }
}
