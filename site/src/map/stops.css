text { text-anchor: middle; font-family: system-ui, sans-serif; font-weight: 700 }

.arrow { fill: var(--madder) }
.pennant { fill: #f2c53d; stroke: var(--ink); stroke-width: 2; stroke-linejoin: round }

.pencil, .closing {
  fill: none;
  stroke: var(--ink);
  stroke-width: 2.4;
  stroke-dasharray: 7 6;
  stroke-linecap: round;
  pointer-events: none;
}

.stop { opacity: 0.45; transition: opacity 0.3s }
.stop.open { opacity: 1; cursor: pointer }
.stop.struck { opacity: 1 }
.enlarged { scale: var(--marker-scale, 1) }

.halo { fill: #fffbe9; stroke: #c9971c; stroke-width: 3; opacity: 0; transition: opacity 0.15s }
.halo.open { cursor: pointer }
.halo.open:where(:hover, .hovered) { opacity: 0.55 }
.halo.in-hand { opacity: 0.95 }

.odds rect { fill: var(--rating); stroke: var(--paper); stroke-width: 0.8 }
.odds text { fill: #fff; font-size: 12px }

.seal { fill: var(--ink); stroke: #e9c25a; stroke-width: 2 }
.order { fill: #fff; font-size: 12px }
.ripple {
  fill: none;
  stroke: var(--ink);
  stroke-width: 3;
  opacity: 0;
  pointer-events: none;
  animation: ripple 0.7s ease-out;
}

@keyframes ripple {
  from { opacity: 0.9; scale: 0.5 }
  to { opacity: 0; scale: 3 }
}

.stake { --stake: var(--madder); pointer-events: none }
.stake.returning { --stake: var(--good) }
.alarm { fill: none; stroke: var(--stake); stroke-width: 2; stroke-dasharray: 4 4 }
.flag { fill: var(--stake); stroke: var(--paper) }
.mark { fill: none; stroke: #fff; stroke-width: 2.2; stroke-linecap: round; stroke-linejoin: round }
