.green {
  margin: 0;
  overflow: hidden;
  border-radius: 14px;
  background: var(--homeland);
  box-shadow: 0 8px 20px rgb(0 0 0 / 0.35);
}

figcaption {
  display: flex;
  justify-content: space-between;
  align-items: baseline;
  margin: 0;
  padding: 2px 12px;
  background: var(--member);
  color: var(--ink);
  font-size: 0.8rem;
  white-space: nowrap;
}

figcaption strong { font: 700 1.05rem / 1.4 var(--font-heading) }

svg { display: block; width: 100% }

.ball { fill: var(--member); stroke: white; stroke-width: 5; filter: drop-shadow(0 3px 3px #000b) }
