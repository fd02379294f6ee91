/* A chart's color goes by its topic and never by its form, so that color favors no form. */
.chart { --hue: #dd4436; display: block; width: 100%; height: auto; overflow: visible; font-size: 17px; user-select: none }
.topic-months { --hue: #12897f }
.topic-losses { --hue: #7c4dcc }
.topic-animals { --hue: #d9700f }
.topic-costs { --hue: #2470d0 }
.topic-pitches { --hue: #d13c86 }

.chart text { dominant-baseline: central; fill: var(--muted-foreground) }
.form-slices .name { fill: #4a443b }
.chart .name.marked { fill: var(--foreground); font-weight: 700 }
.chart .tag rect { fill: white; stroke: var(--foreground); stroke-width: 1.5 }
.chart .tag text { fill: var(--foreground); font-weight: 700 }
.chart .tag.smaller rect { fill: var(--sun) }

/* A shade brings its own fill. */
.mark:not([fill]) { fill: #e6e1d8 }
.mark.marked:not([fill]) { fill: var(--hue) }

/* Marks that touch are told apart by tone, since a line between them would eat into their sizes. */
.joined:not(.marked):nth-child(even of .mark) { fill: #d3ccbf }

.outline { stroke: var(--foreground); stroke-width: 2; stroke-dasharray: 5 4; vector-effect: non-scaling-stroke }
.outline:not([fill]) { fill: none }
.form-shades .outline { stroke: var(--sun) }

/* A redrawn part may be too thin for its name, which the chart beside it has anyway. */
.redrawn:is(.form-stacked, .form-slices) .name:not(.marked) { display: none }

.zero-line { stroke: var(--foreground); stroke-width: 1.5 }
.string { fill: none; stroke: #b3ab9e; stroke-width: 1.2 }
.shine { fill: none; stroke: white; stroke-width: 0.09; stroke-linecap: round; opacity: 0.55 }
.ring { fill: none; stroke: var(--hue); stroke-width: 3 }
.key rect { stroke: #b3ab9e }

@media (width < 36rem) {
  .chart { font-size: 20px }
}
