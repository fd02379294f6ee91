.own-chart { display: flex; flex-wrap: wrap; align-items: center; gap: 0.25rem 1.5rem }
.chart { flex: 3 1 17rem; width: 0; max-width: 26rem; margin-inline: auto; font-size: 22px }
.own-chart > :global(.legend) { flex: 2 1 11rem; min-width: 0 }

/* A value has the same color in every form, but for shades, where color would mislead. Dark and
   light take turns, so that marks that touch can be told apart without seeing color. */
.own-chart :global(.value-0) { --hue: #d13a2e; --ink: white }
.own-chart :global(.value-1) { --hue: #7db4f0; --ink: black }
.own-chart :global(.value-2) { --hue: #0e8178; --ink: white }
.own-chart :global(.value-3) { --hue: #f5b81f; --ink: black }
.own-chart :global(.value-4) { --hue: #7c4dcc; --ink: white }
.own-chart :global(.value-5) { --hue: #9ccb5a; --ink: black }
.own-chart :global(.value-6) { --hue: #27335c; --ink: white }
.own-chart :global(.value-7) { --hue: #f0a0c4; --ink: black }
.own-chart.colorless :global(.value) { --hue: #6b6459; --ink: white }

.chart .numeral circle { fill: var(--hue) }
.chart .numeral text { fill: var(--ink); font-weight: 700 }
.leader { fill: none; stroke: #8d8577; stroke-width: 1.5 }

/* A shade near zero would be lost on the white paper. */
.form-shades :global(.mark) { stroke: #b3ab9e }
