.figure {
  stroke: var(--ink);
  stroke-width: var(--pen, 0.8);
  stroke-linejoin: round;
  stroke-linecap: round;
}
.limbs { stroke-width: 1.5 }
.smock { fill: var(--smock) }
.face { fill: #f3cfa6 }
.hair { fill: #6b4423; stroke: none }
.coat { fill: #23335c }
.braid { stroke: #e9c25a; stroke-dasharray: 0.1 2.6; stroke-width: 1.3 }
.hat { fill: var(--ink) }
.wand { stroke-width: 1.5; transform-origin: 2px -13px; animation: var(--wand-animation, none) }
.willow { stroke: #7a5a1e; stroke-width: 1.1 }

@keyframes swing {
  40% { rotate: 55deg }
}

.enlarged { scale: calc(1.25 * var(--marker-scale, 1)) }
.follower { transition: translate 0.7s, opacity 0.7s }
.follower.away { translate: var(--wander); opacity: 0.4 }
