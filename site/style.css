@import "stet/look";
@palette { color: #3cc4e0; gray: cool }

:root { --radius: 10px; --font-heading: "Iowan Old Style", Palatino, Georgia, serif; }
html, body { height: 100%; overflow: hidden; background: #071618; }
canvas { position: fixed; inset: 0; width: 100%; height: 100%; cursor: crosshair; }

/* The water keeps its touches for the pond, so nothing else may let a pinch enlarge the page. If the
   browser does that regardless, it gets every touch until the page is its usual size again. */
:root:not(:has(.enlarged)) {
  &, * { touch-action: pan-x pan-y; }
  canvas { touch-action: none; }
}

.panel {
  border: 1px solid rgb(255 255 255 / 0.1);
  border-radius: 14px;
  background: rgb(5 18 22 / 0.82);
  backdrop-filter: blur(10px);
}

.aim {
  position: fixed;
  width: 1.5rem;
  height: 1.5rem;
  border: 2px solid white;
  border-radius: 50%;
  box-shadow: 0 0 0 2px rgb(0 0 0 / 0.7);
  translate: -50% -50%;
  pointer-events: none;
}

dialog h2:focus, .experiment h2:focus { outline: none; }

/* Its usual corner would cover the toolbar on a phone. It lets touches through to the water. */
.toasts { --toasts-inset: 0.75rem 0 auto; margin-inline: auto; }
.toasts, .toast { pointer-events: none; }
.toast button { pointer-events: auto; }

.notice { position: fixed; inset: 40% 1rem auto; text-align: center; }

/* The Experiment panel has the room that the toolbar and its hint leave. */
main { display: grid; grid-template: minmax(0, 1fr) auto / minmax(0, 1fr); gap: 0.4rem; height: 100%; padding-block: 0.75rem; }

/* The strip along the bottom lets touches through to the water, except on the toolbar itself. */
main > footer {
  position: relative;
  grid-row: 2;
  display: grid;
  gap: 0.4rem;
  justify-items: center;
  pointer-events: none;
  user-select: none;
}

.hint {
  margin: 0 1rem;
  padding: 0.1rem 0.7rem;
  border-radius: 1rem;
  background: rgb(5 18 22 / 0.55);
  font-size: 0.85rem;
  text-align: center;
}
.toolbar { display: flex; flex-wrap: wrap; justify-content: center; gap: 0.25rem; align-items: center; padding: 0.35rem; pointer-events: auto; }
.toolbar [aria-pressed="true"] { color: var(--primary-text); }

@media (max-width: 620px) {
  .toolbar { gap: 0; width: min(26rem, 100vw - 0.5rem); padding: 0.25rem; }
  .toolbar .icon { flex: 1 0 1.6rem; width: auto; min-width: 0; padding-inline: 0; }
  .toolbar .segmented svg { display: none; }
  .toolbar .segmented button { flex: none; min-width: 0; padding-inline: 0.35rem; font-size: 0.8rem; }
}

.heading { position: fixed; inset: 0.75rem auto auto 0.75rem; width: 15rem; padding: 0.7rem 0.9rem; font-size: 0.8rem; pointer-events: none; }
.heading.folded { width: auto; padding-block: 0.4rem; }
.heading.folded > :not(.title) { display: none; }
.heading .title { display: flex; align-items: center; justify-content: space-between; }
.heading button { margin: -0.4rem -0.5rem -0.4rem 0; background: none; pointer-events: auto; }
.heading h1 { margin: 0; font-size: 1.35rem; font-weight: 500; }
.heading p { margin: 0.1rem 0 0; }
.heading .key { display: flex; gap: 0.5rem; align-items: center; margin-top: 0.5rem; }
.heading dl { display: grid; grid-template-columns: 1fr 1fr; margin: 0.5rem 0 0; }
.heading dt { color: var(--foreground); font-weight: 600; }
.heading dd { margin: 0; color: var(--muted-foreground); font-variant-numeric: tabular-nums; }

/* These are the colors of art/beetles.stet, at the hungers where it reaches them. */
.ramp { flex: 1; height: 0.4rem; border-radius: 1rem; background: linear-gradient(90deg, #22c8f0 15%, #f0e6a0 52%, #ff4a1a 85%); }

/* A small window needs the room for the pond, so it keeps just the title and the key. */
@media (max-width: 700px), (max-height: 560px) {
  .heading { width: 12rem; padding: 0.4rem 0.7rem; }
  .heading h1 { font-size: 1.1rem; }
  .heading .key { margin-top: 0.1rem; }
  .heading .tagline, .heading dl { display: none; }
}

/* A plain `card` would get the rules that the look has for that class. */
.follow-card { position: fixed; inset: 0.75rem 0.75rem auto auto; width: 16.5rem; padding: 0.5rem 0.9rem 0.7rem; font-size: 0.8rem; }
.follow-card header { display: flex; align-items: center; justify-content: space-between; }
.follow-card h2 { margin: 0; font-family: var(--font-heading); font-size: 1.1rem; font-weight: 500; }
.follow-card p { margin: 0; }
.follow-card .doing { color: var(--primary-text); font-weight: 600; }
.follow-card > svg { display: block; width: 100%; margin-top: 0.4rem; }
.follow-card rect { fill: rgb(255 255 255 / 0.05); }
.follow-card text { fill: var(--muted-foreground); font-size: 11.5px; }
.follow-card polyline { fill: none; stroke: #f0e6a0; stroke-linejoin: round; stroke-opacity: 0.7; }
.follow-card > svg circle { fill: white; }

/* The chart shrinks with the card, so its labels grow, to stay at about 12 pixels on the screen. */
@media (max-width: 700px), (max-height: 560px) {
  .follow-card { width: 12.5rem; padding-block: 0.3rem 0.4rem; line-height: 1.3; }
  .follow-card text { font-size: 14.5px; }
  main:has(.follow-card) .heading { display: none; }
}

/* The panel takes under half of the window, so clearing.stet can find room for a followed beetle. */
.experiment {
  position: relative;
  grid-row: 1;
  place-self: start end;
  display: grid;
  gap: 0.4rem;
  width: min(21rem, 48vw - 0.75rem);
  max-height: 100%;
  margin-inline: 0.75rem;
  padding: 0.5rem 0.75rem 0.7rem;
  overflow-y: auto;
  scrollbar-width: thin;
  font-size: 0.8rem;
}
.experiment header { display: flex; gap: 0.25rem; align-items: center; }
.experiment h2 { margin: 0 auto 0 0; font-family: var(--font-heading); font-size: 1.1rem; font-weight: 500; }
.experiment [aria-pressed="true"] { color: var(--primary-text); }
.condition { display: grid; grid-template-columns: 3.2rem 1fr; align-items: center; font-weight: 600; }
.condition .segmented { display: flex; }
.condition button { flex: 1; padding-inline: 0; }

.chart { margin: 0; }
.chart svg { display: block; width: 100%; }
.chart rect { fill: rgb(255 255 255 / 0.05); }
.chart text { fill: var(--muted-foreground); font-size: 12.5px; }
.chart .rule { stroke: rgb(255 255 255 / 0.13); }
.chart line.change { stroke: rgb(255 255 255 / 0.7); stroke-dasharray: 3 2; }
.chart text.change { fill: var(--foreground); stroke: #051216; stroke-width: 4; paint-order: stroke; }
.chart path { fill: none; stroke: var(--line); stroke-width: 1.7; stroke-linecap: round; stroke-linejoin: round; }
.chart figcaption { display: flex; flex-wrap: wrap; gap: 0 0.8rem; margin: 0; color: var(--foreground); font-size: inherit; }
.chart figcaption span::before { content: ""; display: inline-block; width: 0.9rem; margin-right: 0.3rem; border-top: 3px solid var(--line); vertical-align: middle; }
.line-rim { --line: #ffa040; }
.line-middle { --line: #22c8f0; }
.line-dyed { --line: #f04ce8; }

.figures h3 { margin: 0; font: inherit; font-weight: 600; }
.figures dl { display: grid; grid-template-columns: 1fr 1fr; margin: 0; }
.figures dt, .figures dd, .figures p { margin: 0; font-size: inherit; font-variant-numeric: tabular-nums; }
.figures.dyed { display: flex; gap: 0.5rem; align-items: center; justify-content: space-between; scroll-margin-bottom: 0.7rem; }

/* This floats in the panel's bottom corner, where it hides the least of the chart's key. */
.more { position: sticky; bottom: 0; }
.more button { position: absolute; inset: auto -0.65rem -0.6rem auto; gap: 0; height: 1.5rem; min-height: 0; padding: 0 0.15rem 0 0.4rem; border-radius: 1rem; font-size: 0.75rem; }

/* It takes the card's corner, so the card goes under the heading, or in its place. */
main:has(.experiment) .follow-card { inset: 13rem auto auto 0.75rem; width: 15rem; }

@media (max-width: 700px), (max-height: 560px) {
  main:has(.experiment) .follow-card { top: 0.75rem; width: 12.5rem; }
}

/* On a phone that's upright, it's a sheet above the toolbar. */
@media (max-width: 700px) and (orientation: portrait) {
  .experiment { place-self: end center; width: min(26rem, 100vw - 1.5rem); max-height: min(max(100% - 51dvh, 13rem), 45dvh); }
  main:has(.experiment) .follow-card { inset: 0.75rem 0.75rem auto auto; }
}
