ol { margin: 0; padding: 0; list-style: none }
li, .axis { display: grid; grid-template: "place form plot error" auto / 2.6rem 20rem minmax(0, 1fr) 7rem; column-gap: 1rem; align-items: center }
li { min-height: 3.75rem; margin: 0; padding-block: 0.3rem }
li + li.starts-place { border-top: 2px dashed #b3ab9e }

.place { display: grid; place-items: center; aspect-ratio: 1; border-radius: 50%; background: var(--sun); font-weight: 700 }
h3 { display: flex; align-items: center; gap: 0.5rem; margin: 0; font-size: 1.2rem }
.form p, .footnote { color: var(--muted-foreground); font-size: 0.85rem }
.error { grid-area: error; color: var(--muted-foreground); font-variant-numeric: tabular-nums; text-align: end; white-space: nowrap }
.error b { color: var(--foreground); font-size: 1.3rem }
.footnote { max-width: 50rem; margin-top: 1rem }

.plot { grid-area: plot; width: 100%; overflow: visible }
.grid { stroke: #e6e1d8 }
.miss { fill: #f08b7f }
.whisker, .cap { stroke: var(--foreground); stroke-width: 2 }
.unit { grid-area: plot-end / plot / auto; color: var(--muted-foreground); font-size: 0.8rem; text-align: center }
text { fill: var(--muted-foreground); font-size: 0.8rem; text-anchor: middle }

@media (width < 56rem) {
  li, .axis { grid-template: "place form error" auto "plot plot plot" auto / 2.2rem minmax(0, 1fr) auto; column-gap: 0.6rem }
  li { padding-block: 0.6rem }
}
