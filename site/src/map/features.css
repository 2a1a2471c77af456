.furrow { stroke: var(--ink); stroke-width: 0.8; opacity: 0.3 }
.tilth {
  fill: var(--tint);
  fill-opacity: 0.2;
  stroke: var(--tint);
  stroke-opacity: 0.5;
  stroke-linejoin: round;
}
.ring { fill: var(--paper); fill-opacity: 0.85; stroke: var(--tint); stroke-width: 2.5 }
.scenery { opacity: 0.42; pointer-events: none }
.enlarged { scale: var(--marker-scale, 1) }
.tether { fill: #23335c; stroke: #23335c; stroke-width: 2.4; pointer-events: none }

/* Enlarged from its foot, a stone at the very top would lose its tip under the tithe map's year. */
:global(.zoomable-frame) .enlarged { transform-origin: 0 -8px }
