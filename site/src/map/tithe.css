path, g { pointer-events: none }
text { text-anchor: middle }

.hatch { stroke: var(--madder); stroke-width: 1.3; opacity: 0.4 }
.earlier { fill: none; stroke: var(--ink); stroke-width: 1; opacity: 0.3 }

.tag { --tag: var(--ink); --number: #fff }
.tag.returned { --tag: var(--paper); --number: var(--ink) }
.tag rect { fill: var(--tag); stroke: var(--ink) }
.tag text { fill: var(--number); font: 700 12px system-ui, sans-serif }

.cartouche rect { fill: var(--paper); stroke: var(--ink) }
.cartouche text { fill: var(--ink); font-size: 26px; letter-spacing: 0.12em }
