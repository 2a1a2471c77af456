.symbol {
  stroke: var(--ink);
  stroke-width: var(--pen, 1.1);
  stroke-linejoin: round;
  stroke-linecap: round;
}
.shadow, .shade { fill: var(--ink); opacity: 0.16; stroke: none }
.detail { fill: none; stroke-width: var(--pen, 0.9) }
.rock { fill: #b9b8b0 }
.wood { fill: #86603a }
.wall { fill: #fffaea }
.slate { fill: #6d7580 }
.opening { fill: var(--ink); stroke: none }
.tinted { fill: var(--tint); transition: fill 0.8s }
.pool { fill: #8ec0d2; stroke: #3e7489 }
.gravel { fill: #d8c49a; stroke: #8a7550; stroke-dasharray: 1 3 }
.reeds { fill: none; stroke: #4e6a2d; stroke-width: 1.4 }
.berries { stroke: #b8322a; stroke-width: 3 }
.oak .leaves { fill: #5c8a43 }
.elm .leaves { fill: #93b055 }
.thorn .leaves { fill: #dfe3b4 }
.cap { fill: #23335c }
.letter { fill: none; stroke: #23335c; stroke-width: 1.8 }
