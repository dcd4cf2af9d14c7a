@import "stet/look";
@palette { color: #7fe0c3; gray: cool }

/* The page is a header, the picture and the controls. The picture gets whatever height is left.
   The header and the controls each have one of these layouts, by the window's size in pixels.

   Header     The caption is beside the counts         1080 wide or more
              The caption has a row of its own         641 to 1079 wide
              Title, caption and counts are stacked    up to 640 wide

   Controls   All groups show, under headings          1080 wide or more, and over 500 high
              All groups show, with names beside them  the same, from 1200 wide and under 800 high
              Tabs are beside the open group           any other window that's over 520 wide
              Tabs are under the open group            up to 520 wide

   Toolbar, in src/panels.stet, decides whether there are tabs, and marks the footer .tabbed.

   The plain rules come first, and the queries on size are all at the end. A touch screen changes
   any of these layouts a little, and so do the trims, which only shrink or hide things. The trims
   come last, since each may go further than a layout or an earlier trim. */

:root { --font-size: 13px; --quiet: #98a0bd; --tray: #131728; --control: 2rem; }
html, body { height: 100%; }

/* The background is the color of the dark around the world, so that the canvas has no edge. The look
   would enlarge the text on a touch screen, where the caption wouldn't fit. */
main {
  display: grid;
  grid-template: auto minmax(16rem, 1fr) auto / minmax(0, 1fr);
  min-height: 100%;
  font-size: var(--font-size);
  color: #e8ebf7;
  background: #080a15;
}

main > header { display: grid; grid-template: "title counts" "caption counts" 1fr / 1fr auto; column-gap: 1.5rem; padding: 1rem 1.5rem 0; }
hgroup { display: contents; }
h1 { grid-area: title; margin: 0; font: 400 1.6rem/1.2 "Iowan Old Style", Palatino, Georgia, serif; }

/* The caption's height is fixed, so that the picture doesn't move under the brush when it changes. */
hgroup p { grid-area: caption; position: relative; z-index: 1; height: 1lh; margin: 0.2rem 0 0; max-width: none; color: var(--quiet); }
hgroup p.notice { color: #ffd28a; }

header dl { grid-area: counts; display: flex; justify-content: space-between; gap: 1.1rem; margin: 0; }
header dl div { text-align: right; white-space: nowrap; }
header dd { margin: 0; font-size: 1.4rem; font-weight: 300; font-variant-numeric: tabular-nums; }
header .zero dd { color: #666e8c; }
header dt, footer h2, .group::before, .name {
  font-size: 0.68rem;
  font-weight: 500;
  letter-spacing: 0.08em;
  text-transform: uppercase;
  color: var(--quiet);
}

.stage { position: relative; overflow: hidden; }
.stage canvas { position: absolute; inset: 0; width: 100%; height: 100%; touch-action: none; cursor: crosshair; }
.stage canvas:focus-visible { outline-offset: -2px; }
#keys { position: absolute; bottom: 0; margin: 0.5rem; padding: 0.2rem 0.6rem; border-radius: 0.5rem; background: var(--tray); pointer-events: none; }
canvas:not(:focus-visible) + #keys { display: none; }
.name { position: absolute; translate: -50% -50%; white-space: nowrap; pointer-events: none; user-select: none; }
.stage [role="alert"] { position: absolute; inset: 45% 0 auto; max-width: none; text-align: center; }

/* Without tabs, the eye's trays are over the sheet's, and beside them the growth's are over Grow. */
main > footer { display: grid; grid-template: auto auto / auto auto; grid-auto-flow: column; justify-content: center; align-items: end; gap: 0.3rem 0.5rem; padding: 0 1rem 0.6rem; }
.group { display: flex; align-items: end; gap: 0.5rem; }
footer h2 { margin: 0 0 0.1rem 0.6rem; white-space: nowrap; }
.choices { display: flex; align-items: center; gap: 2px; padding: 3px; border-radius: 0.7rem; background: var(--tray); }
.choices > * { white-space: nowrap; }
.choices label, .rooms span { padding: 0 0.5rem; color: #b9c0d8; }
.choices button { min-height: var(--control); padding-inline: 0.5rem; border: 0; box-shadow: none; font-weight: 400; }
.choices button:not(.primary) { color: #b9c0d8; background: none; }
.choices button:not(.primary):enabled:hover { color: white; }
.choices button:not(.primary)[aria-pressed="true"] { color: white; background: #303859; }
.choices .primary { width: 6.2rem; font-weight: 600; }
.grow-and-undo > * { flex: auto; }
.rooms button { min-width: 1.75rem; }

/* A tooltip may lie over the row of controls above, so the pointer passes through it. */
[role="tooltip"] { pointer-events: none; }

@media (prefers-reduced-motion: no-preference) {
  .waiting { animation: beckon 0.9s infinite alternate; }
}

@keyframes beckon { to { background: white; } }

/* With tabs, one group is open beside them, and its trays have two rows. Each group is just as
   high as the others, so that the picture keeps still. */
main > footer.tabbed { grid-template: "tabs group" "grow group" / 10.5rem minmax(0, 32rem); gap: 0.2rem 0.6rem; padding: 0 0.5rem 0.4rem; }
.tabbed [role="tablist"] { grid-area: tabs; gap: 0; margin: 0; }
.tabbed [role="tab"] { flex: auto; justify-content: center; min-height: calc(var(--control) + 6px); padding-inline: 0; }
.tabbed .grow-and-undo { grid-area: grow; }
.tabbed .group { grid-area: group; gap: 0.3rem; padding: 0; }
.tabbed .tray { flex: 1; }
.tabbed .choices { padding: 2px; }
.tabbed .tray .choices > * { flex: 1 0 40%; padding-inline: 0; }
.tabbed .tray .choices, .tabbed .rooms { flex-wrap: wrap; height: calc(var(--control) * 2 + 6px); }
.tabbed .operations { flex: 1.4; }
.tabbed .slides { flex: 1.1; }
.tabbed .experiments { flex: 2.4; }
.tabbed .experiments .choices button { flex-basis: 20%; }
.tabbed .experiments .choices button:nth-child(-n + 3), .tabbed :is(.slides, .paces) .choices button { flex-basis: 28%; }
.tabbed .paces .choices label { flex: none; margin-inline: auto; }
.tabbed .rooms { flex: 0.8; }
.tabbed .rooms span { flex: 100%; text-align: center; }
.tabbed .rooms button { flex: 1; }

/* ---- The header's other layouts ---- */

/* The caption has a row of its own. The 1079 is one less than `wide` in src/panels.stet, so that
   this begins just where the tabs do. */
@media (640px < width <= 1079px) {
  main > header { grid-template: "title counts" "caption caption" / 1fr auto; align-items: center; padding: 0.4rem 1rem 0; }
  hgroup p { margin: 0; }
}

/* Stacked, with two lines for the caption. */
@media (width <= 640px) {
  main > header { grid-template: "title" "caption" "counts" / 100%; align-items: center; padding: 0.4rem 0.75rem 0; }
  hgroup p { height: 2lh; margin: 0; }
  header dl { gap: 0; }
  header dt { letter-spacing: 0.03em; }
  header dl div { text-align: left; }
}

/* ---- The controls' other layouts ---- */

/* A laptop's window is short, so there each group has its name beside it, in place of the headings. */
@media (width >= 1200px) and (height <= 799px) {
  footer h2 { display: none; }
  section.group::before { content: attr(aria-label); align-self: center; margin-left: 0.4rem; }
}

/* On an upright phone, the tabs share a row with Grow and Undo, under the open group. */
@media (width <= 520px) {
  main > footer.tabbed { grid-template: "group group" "tabs grow" / 1fr 9rem; }
}

/* ---- A touch screen ---- */

/* The buttons and their trays all take their heights from --control. A finger gets taller ones,
   unless the window is too short for them. */
@media (pointer: coarse) and (height >= 360px) {
  :root { --control: 2.75rem; }
}

/* Taller buttons leave a smaller picture, with less space between the eye and the sheet. */
@media (pointer: coarse) and (height <= 500px) {
  .name { font-size: 0.6rem; letter-spacing: 0.03em; }
}

/* ---- Trims, from the largest window to the smallest ---- */

@media (width <= 1400px) {
  .choices button, .choices label, .rooms span { padding-inline: 0.42rem; font-size: 12px; }
}

/* The 500 is `short` in src/panels.stet, so that a window which has tabs for lack of height is
   trimmed too. */
@media (width <= 700px), (height <= 500px) {
  main { grid-template-rows: auto minmax(7rem, 1fr) auto; }
  main > header { padding-top: 0.4rem; }
  h1 { font-size: 1.25rem; }
  header dd { font-size: 1.05rem; line-height: 1.2; }
  footer h2 { display: none; }
  .choices .primary { width: 5.4rem; }
}

/* In a window that's both narrow and short, the picture needs the title's space. */
@media (width <= 520px) and (height <= 480px) {
  h1 { font-size: 0; }
}

@media (width <= 359px) {
  hgroup p { font-size: 12px; }
  header dt { font-size: 0.6rem; letter-spacing: 0; }
  .tray .choices button { font-size: 11px; }
}
