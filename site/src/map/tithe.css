path, g { pointer-events: none }
text { text-anchor: middle }

.hatch { stroke: var(--madder); stroke-width: 1.3; opacity: 0.4 }
.earlier { fill: none; stroke: var(--ink); stroke-width: 1; opacity: 0.3 }

.tag { --tag: var(--ink); --number: #fff }
.tag.returned { --tag: var(--paper); --number: var(--ink) }
.enlarged { scale: var(--marker-scale, 1); transform-origin: 10px -16px }
.tag rect { fill: var(--tag); stroke: var(--ink) }
.tag text { fill: var(--number); font: 700 12px system-ui, sans-serif }

.cartouche {
  height: calc(var(--year-height) - 2px);
  margin: 0 0 2px;
  border-bottom: 1px solid var(--ink);
  font-size: calc(var(--year-height) * 0.7);
  line-height: calc(var(--year-height) - 3px);
  letter-spacing: 0.12em;
  text-align: center;
}
