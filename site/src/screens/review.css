.guesses { margin-top: 1rem; --row-background: white }
.guesses :global(table) { width: 100%; min-width: 0; table-layout: fixed }
.guesses :global(:is(th, td)) { width: auto; min-width: 0; padding: 0.2rem; text-align: center; white-space: normal }
.guesses :global(th > *) { justify-content: center }
.guess {
  --tint: #f08b7f;
  width: 100%;
  padding: 0.45rem 0.6rem;
  border-radius: 0.5rem;
  background: color-mix(in oklab, var(--tint) var(--depth), white);
  font-weight: 600;
  text-align: center;
}
.guess.low { --tint: #7db4f0 }
.guess.struck { background: white; text-decoration: line-through 2px var(--primary) }
.guess:hover { box-shadow: inset 0 0 0 2px var(--foreground) }
.guess small { color: #3d382f; font-weight: 400 }

.second-look { width: min(36rem, 94vw); background: white }
.second-look :global(.chart) { max-height: 55dvh }
.second-look h3 { margin: 0 0 0.5rem; font-size: 1.25rem; font-style: italic; font-weight: 400; text-align: center }
.second-look > p { margin-block: 0.75rem }

@media (width < 44rem) {
  .guesses :global(:is(th, td)) { padding: 1px }
  .guesses :global(th) { font-size: 0.7rem }
  .guess { padding: 0.3rem 0 }
  .guess small { display: block }
}
