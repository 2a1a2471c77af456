.picker {
  position: absolute;
  inset: 0;
  width: 100%;
  cursor: crosshair;
  touch-action: none;
  outline-offset: -2px;
  will-change: transform;
}

.sights { --sights: var(--ink); pointer-events: none }
.sights.refused { --sights: var(--madder) }
.refused .held { opacity: 0.6 }
.enlarged { scale: var(--marker-scale, 1) }
path { fill: none; stroke: var(--sights); stroke-width: 3; stroke-linecap: round }
