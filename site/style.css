@import "stet/look";
@import "./charts.css";

@palette { color: #d13a2e; gray: warm }

:root {
  --sun: #ffd35c;
  --sky: #d5ebf7;
  --cream: #fdf8ef;
  --radius: 0.75rem;
  --font-size: 1rem;
  --font-heading: "Iowan Old Style", "Palatino Linotype", Palatino, Georgia, "Liberation Serif", serif;
}

/* Shades are judged against white. Without `only`, a browser may darken a light page by itself. */
:root, .page { color-scheme: only light }

/* A high-contrast theme recolors the words and controls, but what's read by eye keeps its paper. */
@media (forced-colors: active) {
  .chart, .plot, .curve, .slider { forced-color-adjust: none; background: white; box-shadow: 0 0 0 2px white }
  .plot { box-shadow: -0.5rem 0 white, 0.5rem 0 white }
}

body { background: var(--cream) }
p { margin: 0 }
h1, h2, h3 { font-family: var(--font-heading); text-wrap: balance }

/* The stripes along the top are the awning of the balloon cart. */
.page {
  --ring: #2470d0;
  min-height: 100dvh;
  padding: 2.25rem clamp(0.75rem, 3vw, 2rem) 3rem;
  background:
    radial-gradient(circle at 14px 4px, var(--primary) 13.5px, transparent 14px) 0 0 / 56px 20px repeat-x,
    radial-gradient(circle at 42px 4px, white 13.5px, transparent 14px) 0 0 / 56px 20px repeat-x,
    linear-gradient(var(--sky), var(--cream) 34rem);
}

main { max-width: 68rem; margin-inline: auto; padding: 0 }

.paper {
  border-radius: 1rem;
  background: white;
  box-shadow: 0 0 0 1px #3b2a1414, 0 6px 20px -8px #3b2a1426;
}

button.large { height: auto; padding: 0.8rem 1.5rem; font-size: 1.1rem }
