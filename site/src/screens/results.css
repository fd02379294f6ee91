.results { display: grid; grid-template-columns: minmax(0, 1fr); gap: 1.5rem }
header { display: grid; gap: 0.6rem; padding-top: 1rem }
.eyebrow, .slips { font-weight: 600 }
h1 { margin: 0; font-size: clamp(2.2rem, 5.4vw, 3.8rem); line-height: 1.05; outline: none }
.lead { font-size: 1.15rem }
.results :global(section) { padding: clamp(1rem, 3vw, 2rem) }
.results :global(section h2) { margin: 0 0 0.75rem; font-size: 1.6rem }
.row { margin-top: 0.5rem }
.row button:not(.primary, .ghost, :hover) { background: white }
footer { color: var(--muted-foreground); font-size: 0.9rem; text-align: center }
