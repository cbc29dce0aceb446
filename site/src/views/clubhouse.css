.clubhouse { display: block; width: var(--page-width); margin-inline: auto; overflow: visible }

text { text-anchor: middle }

.meadow { fill: var(--ground) }
.road { fill: none; stroke: #2c4d50; stroke-width: 8 }
.lit { stroke: var(--member); stroke-dasharray: 1 2; stroke-dashoffset: 1 }
.traveled { stroke-dashoffset: 0; transition: stroke-dashoffset 0.5s linear }

.sign { fill: var(--ink); stroke: #ffd477; stroke-width: 2 }
.band { fill: #ffd477; font: italic 700 23px var(--font-heading) }
.billing { fill: var(--paper); font-size: 10px; letter-spacing: 3px }
.bulb { fill: #ffe9b0 }

.vacancy { fill: none; stroke: var(--member); stroke-dasharray: 4 5; stroke-width: 1.5; opacity: 0.6 }
.absentee { fill: var(--member); font-size: 12px }
.spotlight { fill: #ffe9b0; opacity: 0.2; animation: light-up 0.3s 0.5s backwards }
.musician { animation: walk-on 0.35s 0.5s cubic-bezier(0.3, 1.6, 0.6, 1) backwards }
.note { fill: none; stroke: var(--member); stroke-linecap: round; stroke-width: 2.5; opacity: 0 }

/* Neighbors move on opposite beats. */
.clubhouse { --offbeat: 0s }
:is(.place, .bulb):nth-of-type(even) { --offbeat: 0.5s }

.reunion .bulb { animation: light-up 0.5s var(--offbeat) infinite alternate }
.reunion .note { animation: float 2s calc(1s + var(--offbeat)) infinite }

.reunion .musician {
  animation:
    walk-on 0.35s 0.5s cubic-bezier(0.3, 1.6, 0.6, 1) backwards,
    sway 0.5s calc(1s + var(--offbeat)) ease-in-out infinite alternate;
}

@keyframes light-up { from { opacity: 0 } }
@keyframes walk-on { from { scale: 0 } }
@keyframes sway { to { rotate: 5deg; translate: 0 -5px } }
@keyframes float { 20% { opacity: 1 } to { translate: 6px -22px } }

/* The picture is cropped to the building, and the roads go, as they'd no longer meet their greens. */
@media (width < 600px), (width < 1000px) and (height < 500px) {
  .clubhouse {
    width: calc(var(--clubhouse-height) * 2.5);
    height: calc(var(--clubhouse-height) * 1.2);
    margin-bottom: calc(var(--clubhouse-height) * -0.2);
  }

  .road { display: none }
}
