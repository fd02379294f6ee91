section :global([role=tablist]) { flex-wrap: wrap; row-gap: 0 }
.perceived { margin-top: 1.25rem; display: grid; grid-template-columns: repeat(2, minmax(0, 1fr)); gap: 1.5rem; align-items: center }
figure { margin: 0; padding: 0.75rem; border: 1px solid #e6e1d8; border-radius: 0.75rem }
figure.seen { border-color: var(--sun); box-shadow: 0 0 0 3px var(--sun) }
figcaption { margin: 0 0 0.5rem; color: var(--foreground); font: italic 1.25rem var(--font-heading); text-align: center }
.explanation { display: grid; gap: 0.75rem }
h3 { margin: 0; font-size: 1.5rem }
.power { color: var(--muted-foreground); font-size: 0.9rem }

@media (width < 44rem) {
  .perceived { grid-template-columns: minmax(0, 1fr); gap: 1rem }
  figure { padding: 0.5rem 0 }
  h3 { font-size: 1.25rem }
}
