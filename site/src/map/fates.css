.struck-line {
  fill: none;
  stroke: var(--ink);
  stroke-width: 1.4;
  stroke-dasharray: 7 6;
  opacity: 0.45;
}

.enlarged { scale: var(--marker-scale, 1); animation: appear 0.4s ease-out backwards }
circle { fill: var(--paper); stroke: var(--madder); stroke-width: 2 }
text { fill: var(--ink); font: 700 12px system-ui, sans-serif; text-anchor: middle }
.cross { stroke: var(--madder); stroke-width: 2; stroke-linecap: round; opacity: 0.7 }
.remembered circle { fill: var(--good); stroke: var(--paper) }
.remembered text { fill: #fff }
.forgotten .standing { opacity: 0.4 }

@keyframes appear {
  from { opacity: 0; scale: 2.2 }
}
