@import "stet/look";
@palette { color: #8fb94e; gray: warm }

:root {
  --font-size: 14px;
  --font-heading: "Iowan Old Style", Palatino, Georgia, serif;
  --earth: #221a14;
  --sand: #f1e4cb;
  --dust: #bba98e;
  --rule: #45372b;
  --grass: #9cc65a;
  --water: #6fbbe0;
  --drought: #f09a4e;
  --gained: #7350ff;
  --lost: #ff2d6f;
}

html, body { height: 100%; margin: 0; overflow: hidden; background: var(--earth); }

main {
  display: grid;
  grid-template: minmax(0, 1fr) / minmax(336px, 1fr) minmax(0, 330px);
  height: 100dvh;
  color: var(--sand);
  background: var(--earth);
}

/* The plain, and what floats over it. */

/* The browser takes no finger for itself, even on a button, since that one couldn't then be counted. */
.stage {
  --edge: 12px;
  position: relative;
  display: flex;
  flex-direction: column;
  justify-content: end;
  overflow: hidden;
  container-type: size;
  touch-action: none;
  background: #c99566;
}

canvas { position: absolute; inset: 0; width: 100%; height: 100%; cursor: crosshair; }
canvas.movable { cursor: grab; }
canvas:focus-visible { outline: 3px solid var(--sand); outline-offset: -3px; }

.bar, .hint, .notice {
  border-radius: 12px;
  background: rgb(34 26 20 / 0.9);
  box-shadow: 0 2px 12px rgb(40 20 0 / 0.35);
}

.bar { display: flex; align-items: center; gap: 2px; padding: 4px; }
.bar button[aria-pressed="true"] { color: var(--earth); background: var(--sand); }
.clock { position: absolute; top: var(--edge); right: 12px; }
.switches { position: absolute; top: var(--edge); left: 12px; display: flex; align-items: start; gap: 6px; pointer-events: none; }
.switches .bar { flex-direction: column; align-items: stretch; pointer-events: auto; }
.plain-switch [role="group"] { display: flex; gap: 2px; }
.tints { display: grid; margin: 0; padding: 2px 8px; font-size: 12px; }
.legend { display: flex; align-items: center; gap: 6px; padding: 2px 8px; font-size: 12px; }
.legend i { flex: 1; height: 8px; border-radius: 5px; background: linear-gradient(90deg, #2a1712, #4b3a5c, #2596b0, #dcfaf4); }
.year { min-width: 5.5em; padding-inline: 10px 4px; font-variant-numeric: tabular-nums; }
.tools {
  position: relative;
  margin: 0 12px var(--edge);
  display: grid;
  justify-items: center;
  gap: 6px;
  pointer-events: none;
}

.tools .bar { pointer-events: auto; }
.hint { margin: 0; padding: 3px 12px; text-align: center; background: rgb(34 26 20 / 0.72); box-shadow: none; }
.notice { width: max-content; margin: 0; text-align: center; pointer-events: none; }

/* This box has no height, and the zoom buttons stand 8 pixels above it. */
.zoom { position: absolute; top: calc(100% - 8px); right: 4px; width: 130px; }

/*
 * There are three layouts over the plain. They go by the plain's size, and not the window's.
 *
 *   Wide    Over 620 across. The switches are side by side, and the zoom buttons are by the tools.
 *   Narrow  Those no longer fit. The switches are stacked, and the zoom buttons go under the clock.
 *   Short   Narrow, and 420 down or less. The shorter it is, the more it gives up.
 *
 * Each height is a round number above what the worst case needs, which is a plain 360 across on a
 * touch screen, in an experiment with both legends. The switches then take 168 pixels at the top,
 * and the tools and their line take 110 at the bottom. src/layout.tests tries each side of each size.
 */

/* A finger's buttons are larger, so they give up some width to the year a little before Narrow. */
@media (pointer: coarse) {
  @container (width <= 700px) {
    .bar, .bar > button { font-size: 14px; }
    .bar > button { padding-inline: 8px; }
    .bar > .icon { width: clamp(32px, (100cqw - 240px) / 3, 44px); min-width: 0; }
  }
}

/* In all but Short, a notice hangs from the top. It starts below the zoom buttons of Narrow. */
@container (width > 620px) or (height > 420px) {
  .notice { position: absolute; top: var(--under-switches, 108px); left: 50%; max-width: min(85%, 26em); padding: 10px 16px; translate: -50%; }
}

/* Narrow. */
@container (width <= 620px) {
  .switches { flex-direction: column; gap: 4px; }
  .plain-switch button { flex: auto; min-height: 28px; padding: 4px 8px; font-size: 12px; line-height: 20px; }
  .hint { font-size: 12px; }
  .zoom { top: 100px; }

  /* An experiment's switch pushes a hanging notice down. These are heights, each with its gap. */
  .stage:has(.legend) .notice { --soil-legend: 26px; }
  .stage:has(.tints) .notice { --tints-legend: 40px; }
  .stage:has(.plain-switch) .notice {
    --plain-switch: 40px;
    --legends: max(26px, var(--soil-legend, 0px) + var(--tints-legend, 0px)); /* Room is kept for one. */
    --under-switches: calc(var(--edge) + var(--map-switch, 44px) + var(--plain-switch) + var(--legends));
  }

  /* A finger's bars are 12 pixels taller. */
  @media (pointer: coarse) {
    .notice { --map-switch: 56px; }
    .zoom { top: calc(var(--edge) + 96px); }
  }

  /* Short. A hanging notice needs 373, so a smaller one stands on the line over the tools. */
  @container (height <= 420px) {
    .notice { position: relative; align-self: center; max-width: calc(100% - 24px); margin-bottom: 6px; padding: 3px 12px; font-size: 12px; }
  }

  /* That needs 324 in an experiment, so there the notice takes the line's place. */
  @container (height <= 340px) {
    .stage:has(.plain-switch):has(.notice) .hint { display: none; }
  }

  /* A finger's bars need 278 even so, and move nearer the top and the bottom. */
  @container (height <= 300px) {
    @media (pointer: coarse) { .stage > * { --edge: 4px; } }
  }

  /*
   * That needs 262, and a plain can be as short as 200. So any notice takes the line's place, the
   * notebook's dots serve as the tints' legend, and an experiment's bars are as low as a mouse's.
   */
  @container (height <= 270px) {
    .stage:has(.notice) .hint, .tints { display: none; }
    .stage:has(.plain-switch) > * { --edge: 4px; }
    .stage:has(.plain-switch) :is(.bar, .bar > button) { font-size: 14px; }
    .stage:has(.plain-switch) .bar > button { min-width: 32px; min-height: 32px; padding-block: 0; }
    .stage:has(.plain-switch) .bar > .icon { width: 32px; }
  }
}

/* The notebook. */

.notebook { display: flex; flex-direction: column; gap: 14px; padding: 18px 20px; overflow-y: auto; }
.notebook section { --gap: 8px; padding-top: 14px; border-top: 1px solid var(--rule); }
.notebook p { margin: 0; color: var(--dust); line-height: 1.4; }
h1 { margin: 0 0 6px; font-size: 23px; font-weight: 500; }

.reading { display: flex; justify-content: space-between; align-items: baseline; font-weight: 600; }
.reading > * { color: var(--dust); font-weight: 400; font-variant-numeric: tabular-nums; margin: 0; padding: 0; }
input[type="range"] { width: 100%; }
.segmented { display: flex; width: 100%; background: var(--rule); }
.segmented button { flex: 1; padding-inline: 0; }
.notebook h2 { margin: 0; font-family: inherit; font-size: inherit; letter-spacing: 0; }

:is(.trace, .experiment) svg { width: 100%; max-width: 420px; font-size: 10.5px; }
:is(.trace, .experiment) line { stroke: var(--rule); }
:is(.trace, .experiment) text { fill: currentColor; }
:is(.trace, .experiment) polyline { fill: none; stroke: currentColor; stroke-width: 2; stroke-linejoin: round; stroke-linecap: round; }
.trace circle { fill: var(--sand); stroke: var(--earth); }
.axes { color: var(--dust); }
.decline { color: var(--drought); }
.recovery { color: var(--grass); }
.trace button { width: 100%; }
.trace button:not(.primary) { background: var(--rule); }
.finding { min-height: 2.8em; }

/* The control's line is the wider, so that it shows where mine lies on it. */
.experiment polyline.control { stroke-width: 4; }
.mine { color: var(--grass); }
.control { color: #a08d78; }
.gained { color: var(--gained); }
.lost { color: var(--lost); }
.experiment button { flex: auto; background: var(--rule); }
.ending footer { flex-wrap: wrap; }
.ending button { flex: auto; }

.shares { display: flex; gap: 1px; height: 10px; border-radius: 5px; overflow: hidden; }
.shares div { min-width: 2px; }
.shares:empty, .ledger button { background: var(--rule); }
:is(.ledger, .experiment) dl { display: grid; gap: 1px; margin: 0; }
:is(.ledger, .experiment) dl > div { display: flex; justify-content: space-between; }
:is(.ledger, .experiment) :is(dt, dd) { margin: 0; color: var(--dust); font: inherit; font-variant-numeric: tabular-nums; }
.ledger { container-type: inline-size; }
.ledger h2 span { white-space: nowrap; }
.ledger dt { flex: 1; }
.headings, .headings + dl { font-size: min(1em, 5.8cqi); }
.headings { display: flex; justify-content: end; font-weight: 600; }
.headings span, .headings + dl dd { position: relative; width: min(5.5em, 27%); text-align: right; }
dt i, .tints i { display: inline-block; width: 8px; height: 8px; margin-right: 8px; border-radius: 50%; background: currentColor; }
.keys { align-self: start; margin-top: auto; color: var(--dust); }

@media (hover: none) { .keys { display: none; } }

/* In a narrow window, the notebook goes under the plain. */
@media (max-width: 720px) and (orientation: portrait), (max-width: 560px) {
  main { grid-template: max(58%, 200px) minmax(0, 1fr) / minmax(0, 1fr); }
}
