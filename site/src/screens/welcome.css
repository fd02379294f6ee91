.welcome { display: grid; gap: 1.5rem }
header { display: grid; grid-template-columns: 1fr minmax(0, 21rem); gap: 2rem; align-items: center }
h1 { font-size: clamp(2.6rem, 6.4vw, 4.6rem); line-height: 1.02; letter-spacing: -0.02em }
h1 em { color: var(--primary) }
.lead { margin-block: 1.25rem 1.5rem; max-width: 37rem; font-size: 1.15rem }
.own { margin-top: 1rem }
.own:not(:hover) { background: white }
h2 { margin-bottom: 1rem; font-size: 1.5rem }

.samples { display: flex; flex-wrap: wrap; justify-content: center; gap: 0.75rem; margin: 0; padding: 0; list-style: none }
.samples li { flex: 1 1 9.5rem; max-width: 13.5rem; padding: 0.85rem }
.samples h3 { margin-top: 0.4rem; font-size: 1.05rem }
.samples p { color: var(--muted-foreground); font-size: 0.85rem; line-height: 1.35 }

/* At this size there's only room for the two tags. */
.samples :global(:is(.name, .note)) { visibility: hidden }
.samples :global(.tag > *) { scale: 1.7; font-size: 17px }
.samples :global(:is(.form-aligned, .form-balloons, .form-shades) .tag > *) { translate: 0 -12px }
.samples :global(.form-stacked .tag > *, .form-slices .tag.smaller > *) { translate: 26px 0 }
.samples :global(.form-stacked .tag.smaller > *, .form-slices .tag:not(.smaller) > *) { translate: -26px 0 }

.bunch g { transform-origin: 160px 326px; animation: sway 5s ease-in-out infinite alternate }
.bunch g:nth-child(1) { --hue: #12897f; animation-delay: -1s }
.bunch g:nth-child(2) { --hue: #2470d0; animation-duration: 6s }
.bunch g:nth-child(3) { --hue: #d13c86; animation-delay: -3s }
.bunch g:nth-child(4) { --hue: #7c4dcc; animation-duration: 4s }
.bunch g:nth-child(5) { --hue: #f5b81f; animation-delay: -4s }
.bunch g:nth-child(6) { --hue: #dd4436; animation-duration: 7s }

@keyframes sway {
  from { rotate: -2deg }
  to { rotate: 2deg }
}

@media (prefers-reduced-motion: reduce) {
  .bunch g { animation: none }
}

@media (width < 46rem) {
  header { grid-template-columns: 1fr; gap: 0 }
  .bunch { order: -1; width: 9rem; margin-inline: auto }
  .lead { font-size: 1.05rem }
}
