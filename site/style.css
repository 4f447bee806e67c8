/* The page's frame, and the colors that its panels share. Each panel has a sheet of its own. */
@import "stet/look";
@palette { color: #ffbe32; gray: cool }

:root {
  --font-size: 0.875rem;
  --backdrop: #0a0e16;
  --panel: #111824;
  --rule: #232d3f;
  --quiet: #97a3b8;
  --gold: #ffbe32;
  --gauge: #7be08a;
  --silver: #e4ecf5;
  --crust: #96744c;
}

html, body { background: var(--backdrop); }

main {
  display: grid;
  grid-template-columns: minmax(0, calc((100dvh - 19.5rem) * 160 / 92)) 21rem;
  justify-content: center;
  align-content: safe center;
  gap: 1rem;
  min-height: 100dvh;
  padding: 0.75rem 1rem;
  background: var(--backdrop);
  font-variant-numeric: tabular-nums;
}

.bench, aside { display: flex; flex-direction: column; gap: 0.5rem; min-width: 0; }
aside > section { flex-grow: 1; align-content: center; padding: 0.7rem 0.9rem; border-radius: 0.7rem; background: var(--panel); }

h1, h2, p, figure { margin: 0; }
h1 { font-size: 1.4rem; }
h2 { font-size: 0.9rem; font-weight: 600; }
section > header { display: flex; justify-content: space-between; align-items: baseline; gap: 0.5rem; }

.title { display: flex; flex-wrap: wrap; align-items: baseline; gap: 0 1rem; padding-inline: 1.25%; }
.title p { color: var(--quiet); }

canvas { display: block; width: 100%; aspect-ratio: 160 / 92; touch-action: none; cursor: crosshair; outline-offset: -2px; }
canvas:not(:focus-visible) + #brush-keys { display: none; }

@media (max-width: 900px), (max-height: 600px) {
  main { display: flex; flex-direction: column; justify-content: start; gap: 0.5rem; padding: 0.5rem; }
  .bench, aside { display: contents; }

  /* The slider and the gauge have to be in sight of the picture. */
  .title, .stage { order: -2; }
  .dial, .gauges { order: -1; }
  .stage { width: 100%; max-width: calc(80dvh * 160 / 92); margin-inline: auto; }
}

/* On a larger screen, the panels grow and shrink with the window's height, so that all of them fit. */
@media (min-width: 901px) and (min-height: 601px) {
  :root { font-size: clamp(0.85rem, min(2vh, 1.25vw), 1.35rem); }
}
