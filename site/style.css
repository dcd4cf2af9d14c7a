@import "stet/look";
@palette { color: #7fe0c3; gray: cool }

:root { --font-size: 13px; --quiet: #98a0bd; --tray: #131728; }
html, body { height: 100%; }

/* The background is the color of the dark around the world, so that the canvas has no edge. */
main {
  display: grid;
  grid-template: auto minmax(16rem, 1fr) auto / minmax(0, 1fr);
  min-height: 100%;
  color: #e8ebf7;
  background: #080a15;
}

main > header { display: flex; justify-content: space-between; gap: 0.5rem 2rem; padding: 1rem 1.5rem 0; }
hgroup { flex: 1; }
h1 { font: 400 1.6rem/1.2 "Iowan Old Style", Palatino, Georgia, serif; }

/* The caption's height is fixed, so that the picture doesn't move under the brush when it changes. */
hgroup p { position: relative; z-index: 1; height: 1lh; margin: 0.2rem 0 0; max-width: none; color: var(--quiet); }

header dl { display: flex; gap: 0.5rem; margin: 0; }
header dl div { width: 5.4rem; text-align: right; }
header dd { margin: 0; font-size: 1.4rem; font-weight: 300; font-variant-numeric: tabular-nums; }
header .zero dd { color: #666e8c; }
header dt, footer h2, .name {
  font-size: 0.68rem;
  font-weight: 500;
  letter-spacing: 0.08em;
  text-transform: uppercase;
  color: var(--quiet);
}

.stage { position: relative; overflow: hidden; }
.stage canvas { position: absolute; inset: 0; width: 100%; height: 100%; touch-action: none; cursor: crosshair; }
.stage canvas:focus-visible { outline-offset: -2px; }
#keys { position: absolute; bottom: 0; margin: 0.5rem; padding: 0.2rem 0.6rem; border-radius: 0.5rem; background: var(--tray); pointer-events: none; }
canvas:not(:focus-visible) + #keys { display: none; }
.name { position: absolute; translate: -50% -50%; white-space: nowrap; pointer-events: none; user-select: none; }
.stage [role="alert"] { position: absolute; inset: 45% 0 auto; max-width: none; text-align: center; }

main > footer { display: flex; flex-wrap: wrap; justify-content: center; gap: 0.5rem 0.7rem; padding: 0 1rem 1rem; }
footer section { max-width: 100%; }
footer h2 { margin: 0 0 0.25rem 0.6rem; }
.choices { display: flex; align-items: center; gap: 2px; padding: 3px; border-radius: 0.7rem; background: var(--tray); overflow-x: auto; }
.choices > * { flex: none; white-space: nowrap; }
.choices label { padding: 0 0.5rem; color: #b9c0d8; }
.choices button { padding-inline: 0.5rem; border: 0; box-shadow: none; font-weight: 400; }
.choices button:not(.primary) { color: #b9c0d8; background: none; }
.choices button:not(.primary):enabled:hover { color: white; }
.choices button:not(.primary)[aria-pressed="true"] { color: white; background: #303859; }
.choices .primary { width: 6.2rem; font-weight: 600; }

@media (prefers-reduced-motion: no-preference) {
  .waiting { animation: beckon 0.9s infinite alternate; }
}

@keyframes beckon { to { background: white; } }

/* This keeps the toolbar to one row on a small laptop. */
@media (701px <= width <= 1400px) {
  .choices button, .choices label { padding-inline: 0.42rem; font-size: 12px; }
}

@media (max-width: 700px) {
  main > header { flex-direction: column; padding: 0.6rem 1rem 0; }
  h1 { font-size: 1.25rem; }
  hgroup p { height: 2lh; }
  header dl div { flex: 1; text-align: left; }
  header dd { font-size: 1.05rem; }
}

/* However a phone is held, the toolbar is one row that scrolls, with Grow and Undo in view. */
@media (max-width: 700px), (max-height: 500px) {
  main { grid-template-rows: auto minmax(7rem, 1fr) auto; }
  main > footer { flex-wrap: nowrap; justify-content: start; overflow-x: auto; padding-inline: 0.5rem; }
  footer section { flex: none; max-width: none; }
  footer section:last-child { order: -1; }
  .choices .primary { width: 5.4rem; }
  .choices label { padding-inline: 0.3rem; }
}
