path { fill: none; stroke-linejoin: round; stroke-linecap: round }

.plots { stroke: #77824a; stroke-opacity: 0.33; stroke-width: 1.6; stroke-dasharray: 7 3 1 3 }
.pasture { fill: #e9ebc4 }
.corn { fill: #f6ebc3 }
.fallow { fill: #f5eed6 }

.wash { fill: var(--tint); opacity: 0.24 }
.march { stroke: var(--ink); stroke-width: 1.6; stroke-dasharray: 8 5 1 5; opacity: 0.6 }
.home-wash {
  fill: #fffdf0;
  fill-opacity: 0.3;
  fill-rule: evenodd;
  stroke: var(--madder);
  stroke-opacity: 0.2;
  stroke-width: 24;
}
.ancient { stroke: var(--madder); stroke-width: 2.6; stroke-dasharray: 0.1 6; opacity: 0.75 }
.border { stroke: var(--madder); stroke-width: 3.2 }

/* A newly remembered border is drawn in, from spot to spot. */
:global(.reckoning) .border { stroke-dasharray: 1; animation: draw-in 2.2s linear backwards }

@keyframes draw-in {
  from { stroke-dashoffset: 1 }
}

.lanes { opacity: 0.6 }
.verge { stroke: #9b8355; stroke-width: 7 }
.lane { stroke: #f9f0d8; stroke-width: 5 }

.old-bed { stroke: #a8946a; stroke-width: 3; stroke-dasharray: 1 6 }
.banks { stroke: #4f8598; stroke-width: 8 }
.water { stroke: #a5cfdb; stroke-width: 5.5 }

.name {
  fill: color-mix(in srgb, var(--tint), black 30%);
  font-size: 21px;
  letter-spacing: 0.22em;
  text-transform: uppercase;
  paint-order: stroke;
  stroke: color-mix(in srgb, var(--tint) 22%, var(--paper));
  stroke-width: 5;
  stroke-linejoin: round;
}
.name.in-home { font-size: 17px; font-weight: bold; letter-spacing: 0.08em; stroke: var(--paper) }
