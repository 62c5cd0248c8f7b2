@import "stet/look";
@palette { color: #b4502c; gray: warm; }

html, body { margin: 0; height: 100%; overflow: hidden; background: #1c202c; }

/* The panels are measured in ems, and grow and shrink with the picture. */
main {
  --paper: #fbf4e4;
  --ink: #33261c;
  --faint: #6f5f4e;
  --good: #1f7a48;
  --bad: #b03a22;
  --serif: "Iowan Old Style", "Palatino Linotype", Palatino, Georgia, serif;
  font-size: clamp(11px, min(1.8vh, 1.35vw), 20px);
  line-height: 1.35;
  color: var(--ink);
}

#world { position: fixed; inset: 0; width: 100%; height: 100%; touch-action: none; cursor: crosshair; }

.panel {
  position: fixed;
  box-sizing: border-box;
  border-radius: 0.8em;
  background: var(--paper);
  box-shadow: 0 0.3em 1.4em #10182840;
}

.no-gpu { inset: 50% auto auto 50%; translate: -50% -50%; margin: 0; padding: 1.5em; font-size: 1.2em; }

/* The logbook */
.logbook { top: 1.1em; left: 1.1em; width: 21.5em; padding: 1em 1.1em; display: grid; gap: 0.7em; }
.logbook h1 { margin: 0; font: 600 1.55em/1.1 var(--serif); }
.logbook p, .logbook dl, .logbook dd { margin: 0; }
.gauges { display: grid; grid-template-columns: 1fr 1fr; gap: 0.5em; white-space: nowrap; }
.gauges dt, .limit, .vigil, .tally { font-size: 0.85em; font-weight: 400; color: var(--faint); }
.figure { font: 600 1.6em/1.15 var(--serif); font-variant-numeric: lining-nums tabular-nums; color: var(--bad); }
.figure small { font-size: 0.55em; color: inherit; }
.within .figure, .within .limit { color: var(--good); }
.vigil { display: grid; grid-template-columns: 1fr auto; gap: 0.3em; }
.vigil progress { grid-column: span 2; width: 100%; height: 0.55em; }
.vigil progress::-webkit-progress-value { background: var(--good); }
.vigil progress::-moz-progress-bar { background: var(--good); }
.advice { min-height: 4.05em; padding-top: 0.6em; border-top: 1px solid #33261c22; box-sizing: content-box; }
.verdict-safe, .verdict-fallen { font: 600 1.3em/1.25 var(--serif); min-height: 0; }
.verdict-safe { color: var(--good); }
.verdict-fallen { color: var(--bad); }
/* The reading keeps two lines for itself, so that the picture doesn't shift as the aim moves. */
.aim { min-height: 2.4em; font-size: 0.95em; line-height: 1.2; font-weight: 600; }
.tally { font-size: 0.8em; font-variant-numeric: tabular-nums; }
.logbook .segmented { display: flex; }
.logbook button { flex: 1; min-height: 2.1em; padding: 0 0.5em; font-size: 0.95em; }

/* The pendulum's trace */
.recorder { top: 1.1em; right: 1.1em; width: 16.5em; margin: 0; padding: 0.8em; display: grid; gap: 0.3em; }
.recorder figcaption { margin: 0; font: 600 1.1em/1.2 var(--serif); color: inherit; }
/* The paper makes room for the survey's words, so the panel keeps its size and the picture its place. */
.sheet { height: 22em; display: flex; flex-direction: column; }
.survey { margin: 0; font-size: 0.95em; line-height: 1.2; font-weight: 600; }
.survey:not(:empty) { margin-top: 0.4em; }
#trace { flex: 1 1 0; min-height: 0; width: 100%; border-radius: 0.3em; box-shadow: 0 0 0 1px #33261c22; }
.axis, .key { display: flex; justify-content: space-between; font-size: 0.8em; color: var(--faint); }
.key span::before { content: ""; display: inline-block; width: 0.75em; height: 0.75em; margin-right: 0.35em; border-radius: 50%; }
.key .sand::before { background: #f0b428; }
.key .clay::before { background: #b04830; }
.key .lead::before { background: #8c96ac; border-radius: 0; }

#loupe {
  position: fixed;
  left: 1.6em;
  bottom: 1.6em;
  width: 13em;
  height: 13em;
  border-radius: 50%;
  box-shadow: 0 0 0 0.25em #d8a040, 0 0 0 0.45em #5c3c14, 0 0.5em 2em #000a;
  pointer-events: none;
}

/* The tools */
.toolbar { bottom: 0.9em; left: 50%; display: flex; gap: 0.1em; padding: 0.3em; }

/* It's centered, unless that would cover the loupe. */
.toolbar { translate: max(-50%, 15.5em - 50vw) 0; }
.toolbar button {
  min-height: 2.5em;
  padding: 0 0.5em;
  border: 0;
  border-radius: 0.55em;
  box-shadow: none;
  background: none;
  color: inherit;
  font-size: min(1em, 1.7vw);
  white-space: nowrap;
}
.toolbar button:hover:enabled { background: #33261c14; }
.toolbar button:is([aria-pressed="true"], .urged):enabled { background: var(--primary); color: white; }

/* A tooltip lies over the deepest soil, so the pointer goes straight through it. */
.tooltip { pointer-events: none; }
.tooltip.unwanted { visibility: hidden; }

.help { font-size: 15px; background: var(--paper); }
.help h2 { font-family: var(--serif); outline: none; }
.help li + li { margin-top: 0.4em; }
.help ul { padding-left: 1.2em; }
.help .shortcuts { margin-block: 1em; }

/* The panels are tighter in an upright window, or a short one. */
@media (max-aspect-ratio: 9/8), (max-height: 480px) {
  .logbook { top: 0.6em; left: 0.6em; padding: 0.7em; gap: 0.3em; }
  .logbook h1 { font-size: 1.2em; }
  .figure { font-size: 1.35em; }
  .advice { min-height: 2.7em; padding-top: 0.3em; }
  .recorder { top: 0.6em; right: 0.6em; padding: 0.5em; }
  .recorder figcaption { font-size: 0.9em; }
}

/* The loupe needs room below the logbook, and beside the toolbar. */
@media (max-aspect-ratio: 3/2), (max-height: 420px), (max-width: 779px) {
  #loupe { display: none; }
  .toolbar { translate: -50% 0; }
}

/* This is a phone that's held sideways. */
@media (max-height: 420px) {
  .logbook { width: 19em; }
  .recorder { width: 14em; }
  .sheet { height: 16em; }
}

/* In an upright window, the two panels share the top. picture/view.stet leaves room for them. */
@media (max-aspect-ratio: 9/8) {
  main { font-size: clamp(11px, min(1.45vh, 3vw), 20px); }
  .logbook { width: min(66% - 0.9em, 26em); }
  .recorder { width: min(34% - 0.9em, 13em); }
  .axis span:nth-child(2), .key { display: none; }
  .sheet { height: 16em; }
}

@media (max-width: 620px) {
  .toolbar { left: 0.6em; right: 0.6em; bottom: 0.6em; translate: none; gap: 0; }
  .toolbar button { flex: auto; flex-direction: column; gap: 0.2em; height: auto; padding: 0.5em 0.1em; font-size: 0.9em; }
  .toolbar svg { width: 1.7em; height: 1.7em; }
}

/* On an upright phone, the buttons' names take two lines. The type grows with a tall window. */
@media (max-width: 419px), (max-width: 620px) and (max-aspect-ratio: 5/9) {
  .toolbar button { flex: 1; justify-content: start; padding-block: 0.1em; line-height: 1.05; white-space: normal; }
}
