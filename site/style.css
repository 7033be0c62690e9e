@import "stet/look";
@palette { color: #8fb94e; gray: warm }

:root {
  --font-size: 14px;
  --font-heading: "Iowan Old Style", Palatino, Georgia, serif;
  --earth: #221a14;
  --sand: #f1e4cb;
  --dust: #bba98e;
  --rule: #45372b;
  --grass: #9cc65a;
  --water: #6fbbe0;
  --drought: #f09a4e;
  --gained: #7350ff;
  --lost: #ff2d6f;
}

html, body { height: 100%; margin: 0; overflow: hidden; background: var(--earth); }

main {
  display: grid;
  grid-template: minmax(0, 1fr) / minmax(336px, 1fr) minmax(0, 330px);
  height: 100dvh;
  color: var(--sand);
  background: var(--earth);
}

/* The plain, and what floats over it. */

/* The browser takes no finger for itself, even on a button, since that one couldn't then be counted. */
.stage {
  position: relative;
  display: flex;
  flex-direction: column;
  justify-content: end;
  overflow: hidden;
  container-type: size;
  touch-action: none;
  background: #c99566;
}

canvas { position: absolute; inset: 0; width: 100%; height: 100%; cursor: crosshair; }
canvas.movable { cursor: grab; }
canvas:focus-visible { outline: 3px solid var(--sand); outline-offset: -3px; }

.bar, .hint, .notice {
  border-radius: 12px;
  background: rgb(34 26 20 / 0.9);
  box-shadow: 0 2px 12px rgb(40 20 0 / 0.35);
}

.bar { display: flex; align-items: center; gap: 2px; padding: 4px; }
.bar button[aria-pressed="true"] { color: var(--earth); background: var(--sand); }
.clock { position: absolute; top: 12px; right: 12px; }
.switches { position: absolute; top: 12px; left: 12px; display: flex; align-items: start; gap: 6px; pointer-events: none; }
.switches .bar { flex-direction: column; align-items: stretch; pointer-events: auto; }
.plain-switch [role="group"] { display: flex; gap: 2px; }
.tints { display: grid; margin: 0; padding: 2px 8px; font-size: 12px; }
.legend { display: flex; align-items: center; gap: 6px; padding: 2px 8px; font-size: 12px; }
.legend i { flex: 1; height: 8px; border-radius: 5px; background: linear-gradient(90deg, #2a1712, #4b3a5c, #2596b0, #dcfaf4); }
.year { min-width: 5.5em; padding-inline: 10px 4px; font-variant-numeric: tabular-nums; }
.tools {
  position: relative;
  margin: 0 12px 12px;
  display: grid;
  justify-items: center;
  gap: 6px;
  pointer-events: none;
}

.tools .bar { pointer-events: auto; }
.hint { margin: 0; padding: 3px 12px; text-align: center; background: rgb(34 26 20 / 0.72); box-shadow: none; }
.notice { position: absolute; top: 108px; left: 50%; width: max-content; max-width: min(85%, 26em); margin: 0; padding: 10px 16px; translate: -50%; text-align: center; pointer-events: none; }

.zoom { position: absolute; right: 4px; bottom: 8px; width: 130px; }

@container (max-width: 620px) {
  .zoom { top: 100px; bottom: auto; }
  .hint { font-size: 12px; }
  .switches { flex-direction: column; gap: 4px; }
  .plain-switch button { flex: auto; min-height: 28px; padding: 4px 8px; font-size: 12px; line-height: 20px; }
}

/* A finger's buttons are larger. They keep their height here, and give up some width to the year. */
@media (pointer: coarse) {
  @container (max-width: 700px) {
    .bar { font-size: 14px; }
    .bar > button { padding-inline: 8px; font-size: 14px; }
    .bar > .icon { width: clamp(32px, (100cqw - 240px) / 3, 44px); min-width: 0; }
  }

  @container (max-width: 620px) and (height > 300px) { .zoom { top: 108px; } }

  @container (max-width: 620px) and (height <= 300px) {
    .switches, .clock { top: 4px; }
    .tools { margin-bottom: 4px; }
  }
}

/* The notice keeps below the switch and the legends. */
@container (max-width: 620px) and (height > 420px) {
  .stage:has(.plain-switch) .notice { top: 122px; }
  .stage:has(.tints) .notice { top: 136px; }
  .stage:has(.tints):has(.legend) .notice { top: 162px; }
  @media (pointer: coarse) { .stage:has(.plain-switch) .notice { margin-top: 12px; } }
}

/* With less room it's as small as the line over the tools, and stands on that line or in its place. */
@container (max-width: 620px) and (height <= 420px) {
  .notice { position: relative; inset: auto; align-self: center; max-width: calc(100% - 24px); margin-bottom: 6px; padding: 3px 12px; translate: none; font-size: 12px; }
  @container (height <= 340px) { .stage:has(.notice):has(.plain-switch) .hint { display: none; } }
  @container (height <= 270px) { .stage:has(.notice) .hint { display: none; } }
}

/* Here the notebook's dots have to serve as the tints' legend, and a finger gets a mouse's buttons. */
@container (max-width: 620px) and (height <= 270px) {
  .tints { display: none; }
  .stage:has(.plain-switch) :is(.switches, .clock) { top: 4px; }
  .stage:has(.plain-switch) .tools { margin-bottom: 4px; }
  .stage:has(.plain-switch) .bar { font-size: 14px; }
  .stage:has(.plain-switch) .bar > button { min-width: 32px; min-height: 32px; padding-block: 0; font-size: 14px; }
  .stage:has(.plain-switch) .bar > .icon { width: 32px; }
}

/* The notebook. */

.notebook { display: flex; flex-direction: column; gap: 14px; padding: 18px 20px; overflow-y: auto; }
.notebook section { --gap: 8px; padding-top: 14px; border-top: 1px solid var(--rule); }
.notebook p { margin: 0; color: var(--dust); line-height: 1.4; }
h1 { margin: 0 0 6px; font-size: 23px; font-weight: 500; }

.reading { display: flex; justify-content: space-between; align-items: baseline; font-weight: 600; }
.reading > * { color: var(--dust); font-weight: 400; font-variant-numeric: tabular-nums; margin: 0; padding: 0; }
input[type="range"] { width: 100%; }
.segmented { display: flex; width: 100%; background: var(--rule); }
.segmented button { flex: 1; padding-inline: 0; }
.notebook h2 { margin: 0; font-family: inherit; font-size: inherit; letter-spacing: 0; }

:is(.trace, .experiment) svg { width: 100%; max-width: 420px; font-size: 10.5px; }
:is(.trace, .experiment) line { stroke: var(--rule); }
:is(.trace, .experiment) text { fill: currentColor; }
:is(.trace, .experiment) polyline { fill: none; stroke: currentColor; stroke-width: 2; stroke-linejoin: round; stroke-linecap: round; }
.trace circle { fill: var(--sand); stroke: var(--earth); }
.axes { color: var(--dust); }
.decline { color: var(--drought); }
.recovery { color: var(--grass); }
.trace button { width: 100%; }
.trace button:not(.primary) { background: var(--rule); }
.finding { min-height: 2.8em; }

/* The control's line is the wider, so that it shows where mine lies on it. */
.experiment polyline.control { stroke-width: 4; }
.mine { color: var(--grass); }
.control { color: #a08d78; }
.gained { color: var(--gained); }
.lost { color: var(--lost); }
.experiment button { flex: auto; background: var(--rule); }
.ending footer { flex-wrap: wrap; }
.ending button { flex: auto; }

.shares { display: flex; gap: 1px; height: 10px; border-radius: 5px; overflow: hidden; }
.shares div { min-width: 2px; }
.shares:empty, .ledger button { background: var(--rule); }
:is(.ledger, .experiment) dl { display: grid; gap: 1px; margin: 0; }
:is(.ledger, .experiment) dl > div { display: flex; justify-content: space-between; }
:is(.ledger, .experiment) :is(dt, dd) { margin: 0; color: var(--dust); font: inherit; font-variant-numeric: tabular-nums; }
.ledger { container-type: inline-size; }
.ledger h2 span { white-space: nowrap; }
.ledger dt { flex: 1; }
.headings, .headings + dl { font-size: min(1em, 5.8cqi); }
.headings { display: flex; justify-content: end; font-weight: 600; }
.headings span, .headings + dl dd { position: relative; width: min(5.5em, 27%); text-align: right; }
dt i, .tints i { display: inline-block; width: 8px; height: 8px; margin-right: 8px; border-radius: 50%; background: currentColor; }
.keys { align-self: start; margin-top: auto; color: var(--dust); }

@media (hover: none) { .keys { display: none; } }

@media (max-width: 720px) and (orientation: portrait), (max-width: 560px) {
  main { grid-template: max(58%, 200px) minmax(0, 1fr) / minmax(0, 1fr); }
}
