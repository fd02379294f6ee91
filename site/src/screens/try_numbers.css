.try-numbers { display: grid; grid-template-columns: 19rem minmax(0, 1fr); gap: 1.25rem; align-items: start }
header { grid-column: 1 / -1; display: grid; justify-items: start; gap: 0.25rem }
h1 { margin: 0; font-size: clamp(2rem, 4.4vw, 3rem); line-height: 1.05; outline: none }

.box { position: sticky; top: 1rem; display: grid; grid-template-columns: minmax(0, 1fr); gap: 0.5rem; padding: 1rem }
.box label { font: 700 1.25rem var(--font-heading) }
.box textarea { width: 100%; min-height: 9lh; max-height: 14lh; font-size: 1rem }
.box p { font-size: 0.9rem }
#problem { font-weight: 600 }

.charts { display: grid; grid-template-columns: minmax(0, 1fr); gap: 1.25rem }
.banner { padding: 1rem clamp(0.75rem, 2.5vw, 1.5rem); border-radius: 1rem; background: var(--sun) }
.advice { font: 700 1.35rem / 1.3 var(--font-heading) }
.invitation { display: flex; flex-wrap: wrap; align-items: center; gap: 0.75rem }
.invitation p { flex: 1 1 16rem }

section { display: grid; grid-template-columns: minmax(0, 1fr); gap: 0.5rem; padding: clamp(0.75rem, 2.5vw, 1.5rem) }
h2 { display: flex; align-items: center; gap: 0.5rem; margin: 0; font-size: 1.4rem }
figure { margin: 0 }
figcaption { margin: 0 0 0.5rem; color: var(--foreground); font: italic 1.15rem var(--font-heading); text-align: center }
.pair { display: grid; grid-template-columns: repeat(auto-fit, minmax(min(17rem, 100%), 1fr)); gap: 1rem }
.pair figure { padding: 0.6rem; border: 1px solid #e6e1d8; border-radius: 0.75rem }
.pair .seen { border-color: var(--sun); box-shadow: 0 0 0 3px var(--sun) }
.bend { color: var(--muted-foreground); font-size: 0.9rem }
.standing { color: var(--muted-foreground) }
.standing b { color: var(--foreground); white-space: nowrap }
.gap { padding-inline-start: 0.6rem; border-inline-start: 4px solid var(--sun); overflow-wrap: anywhere; white-space: pre-wrap }

@media (width < 56rem) {
  .try-numbers { grid-template-columns: minmax(0, 1fr) }
  .box { position: static }
}
