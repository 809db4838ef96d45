@import "stet/look";
@palette { color: #e8a33d; gray: warm }

:root {
  --font-size: 14px;
  --radius: 10px;
  --font-heading: "Iowan Old Style", "Palatino Linotype", Palatino, Georgia, serif;
  --cream: #fbeedb;
  --faint: #dcc5a8;
  --gold: #ffc15a;
  --alive: #b5c24e;
  --edge: 14px;
}

html, body { height: 100%; overflow: hidden; background: #8f6247; }
canvas { position: fixed; inset: 0; width: 100%; height: 100%; touch-action: none; cursor: crosshair; }

canvas.looking { cursor: grab; }

.panel {
  color: var(--cream);
  background: rgb(44 27 20 / 0.86);
  border-radius: 14px;
  box-shadow: 0 2px 14px rgb(40 18 6 / 0.3);
  padding: 10px 14px;
}

.notice { position: fixed; inset: 50% auto auto 50%; translate: -50% -50%; }

.aim {
  position: fixed;
  width: 26px;
  height: 26px;
  translate: -50% -50%;
  border: 2px solid var(--cream);
  border-radius: 50%;
  box-shadow: 0 0 0 2px #2c1b14, inset 0 0 0 2px #2c1b14;
  pointer-events: none;
}

.aim > * { position: absolute; inset: 50% auto auto calc(100% + 8px); translate: 0 -50%; }
.aim kbd { color: var(--cream); background: #2c1b14; border-radius: 6px; }

/* The toolbar */

.toolbar {
  position: fixed;
  inset: auto auto var(--edge) 50%;
  translate: -50% 0;
  display: flex;
  align-items: center;
  gap: 2px;
  padding: 5px;
}

.hint {
  position: absolute;
  inset: auto auto calc(100% + 8px) 50%;
  translate: -50% 0;
  width: max-content;
  max-width: calc(100vw - 16px);
  margin: 0;
  padding: 3px 12px;
  border-radius: 12px;
  text-align: center;
  font-size: 13px;
  color: #2c1b14;
  background: rgb(251 238 219 / 0.92);
  pointer-events: none;
}

.toolbar button { color: var(--cream); }
.toolbar button[aria-pressed="true"] { color: #2c1b14; background: var(--gold); }
.toolbar .divider { width: 1px; height: 22px; margin: 0 5px; background: rgb(255 255 255 / 0.2); }

/* The panels. The pointer passes through them, so that a drag can go anywhere. */

.corner, .counts, .fates { position: fixed; margin: 0; pointer-events: none; }
.panel dt, .panel small, .panel figcaption { color: var(--faint); font-weight: 400; }
.panel dd { margin: 0; color: inherit; font-variant-numeric: tabular-nums; }

.corner { inset: var(--edge) auto auto var(--edge); width: 330px; display: grid; gap: 8px; }
.panel button { pointer-events: auto; }

.story h1 { margin: 0 0 2px; font-size: 21px; font-weight: 600; letter-spacing: 0; color: var(--gold); }
.story [role="status"] { margin: 0; min-height: 2.7em; line-height: 1.35; }

.gauge { display: flex; align-items: center; gap: 10px; margin: 6px 0 0; font-size: 12px; color: var(--faint); }
.gauge meter { flex: 1; min-width: 0; height: 6px; }
.gauge meter::-webkit-meter-optimum-value { background: #58c4c0; }
.gauge meter::-moz-meter-bar { background: #58c4c0; }
.gauge span { white-space: nowrap; font-variant-numeric: tabular-nums; }

.counts { inset: var(--edge) var(--edge) auto auto; display: flex; gap: 4px; padding: 5px; }
.count { display: flex; flex-direction: column; align-items: center; gap: 0; min-width: 64px; padding: 2px 0; border-radius: 8px; color: inherit; }
button.count:enabled:hover { background: rgb(255 255 255 / 0.12); }
.count b { font: 600 21px/1.2 var(--font-heading); }
.count small { font-size: 12px; }

.card-panel header { display: flex; align-items: center; gap: 12px; margin: -4px -8px 0 0; }
.card-panel .feed { touch-action: manipulation; }
.card-panel h2 { flex: 1; margin: 0; font-size: 17px; color: var(--gold); }
.card-panel p { margin: 0; line-height: 1.35; }
.card-panel .plan { min-height: 2.7em; color: var(--faint); }
.card-panel dl { display: flex; justify-content: space-between; margin: 6px 0 0; }
.card-panel dt { font-size: 11px; }

.fates { inset: auto var(--edge) var(--edge) auto; width: 204px; font-size: 12px; }
.fates dl { display: block; margin: 0; }
.fates dl div { display: flex; justify-content: space-between; line-height: 1.45; }

.sizes { margin: 8px 0 0; text-align: center; }
.sizes ol { display: flex; align-items: end; gap: 3px; min-height: 76px; margin: 0; padding: 0; list-style: none; }
.sizes li { flex: 1; display: flex; flex-direction: column; margin: 0; min-width: 0; font-size: 10px; }
.sizes b { font-weight: 400; }
.sizes span { display: flex; align-items: end; overflow: hidden; min-height: 1px; border-radius: 3px 3px 0 0; background: #85736a; }
.sizes i { flex: 1; background: var(--alive); }
.sizes em { display: block; font-style: normal; color: var(--alive); }
.sizes small { font-size: 9px; }
.sizes figcaption { margin: 0; font-size: 11px; }

/* The notebook */

dialog.notebook { width: min(1180px, 100vw - 16px); max-width: none; }
.notebook h2 { color: var(--gold); outline: none; }
.notebook dl.shortcuts { display: grid; grid-template-columns: repeat(auto-fit, minmax(190px, 1fr)); gap: 4px 24px; }
.seasons { max-height: 260px; }
.families { max-width: 340px; max-height: 360px; }
.families :is(th, td) { padding-inline: 0; }
.swatch { display: inline-block; width: 11px; height: 11px; margin-right: 8px; border-radius: 50%; }
.guide { display: grid; grid-template-columns: repeat(auto-fit, minmax(min(320px, 100%), 1fr)); gap: 10px 24px; padding: 0; list-style: none; }
.guide li { margin: 0; }
.guide b { color: var(--gold); }

/* Smaller windows. layout.tests tries both sides of each of these sizes. */

@media (max-width: 1000px) {
  .fates { bottom: 108px; }
}

@media (max-width: 900px) and (max-height: 720px), (max-height: 560px) {
  main:has(.card-panel) :is(.story, .hint) { display: none; }
}

@media (max-width: 720px), (max-height: 480px) {
  :root { --edge: 8px; }
  .fates { display: none; }
  .story h1 { font-size: 18px; }
  .toolbar .tool span { position: absolute; clip-path: inset(50%); }
}

@media (max-width: 720px) {
  .corner { right: var(--edge); width: auto; }
  .counts { inset: auto var(--edge) 66px; justify-content: space-around; }
  .count { min-width: 0; flex: 1; }
  .hint { bottom: calc(100% + 76px); }
}

/* On a phone that's held sideways, the card leaves the right half clear. */
@media (min-width: 667px) and (max-height: 560px) {
  .card-panel { max-width: 330px; }
}
