.band { fill: none; stroke: black; stroke-linejoin: round }
.margin { fill: none; stroke: white }
.shade { fill: var(--desk); opacity: 0.42 }
