.curve { width: 100%; max-width: 22rem; justify-self: center }
.frame { fill: var(--cream); stroke: #d3ccbf }
text { fill: var(--muted-foreground); font-size: 12px; text-anchor: middle }
.side { text-anchor: end }
.aside { font-style: italic }
.perfect { stroke: #8d8577; stroke-dasharray: 4 4 }
.fitted { fill: none; stroke: var(--primary); stroke-width: 2.5 }
circle { fill: var(--sun); stroke: var(--foreground); stroke-width: 1.5 }
