.quiz { display: grid; gap: 0.75rem }
header { display: flex; align-items: center; gap: clamp(0.5rem, 2vw, 1.5rem) }
.count { min-width: 6.6rem; font-weight: 600; white-space: nowrap }

.bunting { display: flex; flex: 1; gap: clamp(1px, 0.4vw, 5px); border-top: 1.5px solid #8d8577 }
.bunting span { flex: 1; aspect-ratio: 1; background: white; clip-path: polygon(0 0, 100% 0, 50% 100%); transition: background 0.3s }
.bunting .answered { background: #dd4436 }
.bunting .answered:nth-child(3n + 2) { background: #2470d0 }
.bunting .answered:nth-child(3n) { background: #12897f }
.bunting span.current, .bunting span.current.answered { background: var(--sun) }

.sheet { display: grid; grid-template-columns: minmax(0, 5fr) minmax(0, 3fr); gap: 1rem 2.5rem; align-items: center; padding: clamp(0.75rem, 3vw, 2rem) }
figure { margin: 0; animation: arrive 0.25s }
figcaption { margin-bottom: 0.5rem; color: var(--foreground); font: italic 1.25rem var(--font-heading); text-align: center }
figure :global(.chart) { max-height: max(16rem, 100dvh - 14rem) }

form { display: grid; gap: 1rem; max-width: none }
h1 { font-size: clamp(1.3rem, 3vw, 2rem); font-weight: 400; line-height: 1.35 }
h1 .smaller { padding-inline: 0.25em; border-radius: 0.3em; background: var(--sun) }
/* These keep their height from one chart to the next, so that the controls stay under the hand. */
h1 { min-height: 2lh }
hgroup p { min-height: 2lh; color: var(--muted-foreground) }

.entry { display: flex; align-items: baseline; gap: 0.4rem; font: 700 2.6rem var(--font-heading) }
.entry input { width: 3em; height: auto; padding: 0.1em; font: inherit; font-variant-numeric: lining-nums; text-align: center }
#advice { font-size: 0.9rem }
#advice:not(.danger) { color: var(--muted-foreground) }
footer { display: flex; gap: 0.75rem }
footer .primary { flex: 1 }

/* The track isn't filled, since a filled one would be an aligned bar to compare with. */
.slider { display: flex; flex-wrap: wrap; justify-content: space-between; color: var(--muted-foreground); font-size: 0.85rem; --knob: var(--sun) }
.slider.unset { --knob: white }
.slider input { width: 100%; height: 2.25rem; appearance: none; background: linear-gradient(#d3ccbf 0 0) center / 100% 6px no-repeat; cursor: pointer }
.slider input::-webkit-slider-runnable-track { height: auto; background: none }
.slider input::-webkit-slider-thumb { appearance: none; width: 30px; height: 30px; margin: 0; border: 2px solid var(--foreground); border-radius: 50%; background: var(--knob); box-shadow: none }
.slider input::-moz-range-thumb { width: 26px; height: 26px; border: 2px solid var(--foreground); border-radius: 50%; background: var(--knob); box-shadow: none }

@keyframes arrive {
  from { opacity: 0 }
}

@media (width < 44rem) {
  header { flex-wrap: wrap; justify-content: space-between; row-gap: 0 }
  .bunting { flex-basis: 100%; order: 1 }
  .sheet { grid-template-columns: minmax(0, 1fr); gap: 0.5rem }
  figcaption { margin: 0; font-size: 1.05rem }
  figure :global(.chart) { max-height: 45dvh }
  form { grid-template-columns: auto 1fr; gap: 0.5rem 1rem; align-items: center }
  hgroup, #advice, footer { grid-column: 1 / -1 }
  h1 { min-height: 0; font-size: 1.15rem }
  hgroup p { min-height: 0; font-size: 0.9rem }
  .entry { font-size: 1.5rem }
}

/* Here the question takes a second line if its names are long. */
@media (width < 24rem) {
  h1 { min-height: 2lh }
}
