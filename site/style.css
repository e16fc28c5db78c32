@import "stet/look";
@palette { color: #ffc520; gray: cool }

:root { --font-size: 14px; --night: #0f1226; --line: #ffffff1c; }
html, body { margin: 0; background: var(--night); }

main {
  --muted: #1c2140;
  --secondary: #232950;
  --accent: #2d3462;
  --card: #232950;
  --popover: #1c2140;
  display: grid;
  grid-template: "panel toolbar" auto "panel map" minmax(0, 1fr) "panel timeline" auto / 21rem minmax(0, 1fr);
  height: 100dvh;
  background: var(--night);
}

/* These match scene/colors.stet. */
.yellow { color: #ffc520; }
.level-elementary { color: #4fd69c; }
.level-middle { color: #4db4ff; }
.level-high { color: #ff6b5e; }

/* The toolbar */
.toolbar { grid-area: toolbar; display: flex; flex-wrap: wrap; justify-content: space-between; gap: 0.4rem; padding: 0.45rem 0.7rem; }
.toolbar .actions { display: flex; }
.toolbar [aria-pressed="true"] { box-shadow: inset 0 0 0 1.5px #ffc520; }

/* The map */
.map { grid-area: map; position: relative; overflow: hidden; }
.map canvas { position: absolute; inset: 0; width: 100%; height: 100%; touch-action: none; }
.no-gpu { position: absolute; inset: 40% 1rem auto; text-align: center; }
.label {
  position: absolute;
  translate: 0 -50%;
  margin: 0;
  padding: 0.05rem 0.45rem;
  border-radius: 0.4rem;
  background: #0f1226d8;
  font-size: 0.78rem;
  white-space: nowrap;
  pointer-events: none;
}
.label small { display: block; font-size: 0.9em; line-height: 1.1; }

.ring { position: absolute; translate: -50% -50%; width: 20px; height: 20px; border: 3px solid #fff; border-radius: 50%; box-shadow: 0 0 0 2px var(--night); pointer-events: none; }
.ring.is-holding { border-color: #ffc520; background: #ffc52060; }
.map canvas:focus-visible { outline: 2px solid #ffc520; outline-offset: -2px; }

.caption, .key-hint {
  position: absolute;
  inset: auto 4rem 0.5rem 0.6rem;
  width: fit-content;
  margin: 0;
  padding: 0.15rem 0.7rem;
  border-radius: 0.8rem;
  background: #0f1226c0;
  font-size: 0.85rem;
  pointer-events: none;
}
.key-hint { display: none; inset: 0.5rem 0.6rem auto; }
canvas:focus-visible ~ .key-hint { display: block; }

/* The panel */
.panel { grid-area: panel; overflow-y: auto; padding: 0.6rem 1.1rem; border-right: 1px solid var(--line); }
.panel h1 { margin: 0; font: 700 1.4rem Georgia, "DejaVu Serif", serif; }
.panel section, .ride-limit { margin-top: 0.4rem; padding-top: 0.4rem; border-top: 1px solid var(--line); }
.panel p { margin: 0; }
.motto { font-size: 0.85rem; line-height: 1.3; }
.fleet p { display: flex; align-items: center; gap: 0.7rem; white-space: nowrap; }
.fleet strong { font-size: 3.2rem; line-height: 1; font-variant-numeric: tabular-nums; }
.fleet b { display: block; font-size: 1.1rem; }
.pips { display: grid; grid-template: repeat(var(--rows), minmax(0, 1fr)) / repeat(calc(7 * var(--rows)), minmax(0, 1fr)); max-width: 21rem; height: 42px; margin-top: 0.5rem; color: #4a5170; }
.pips svg { width: 86%; height: 86%; }
.figures { display: flex; justify-content: space-between; margin: 0; }
.figures dt { color: var(--muted-foreground); font-size: 0.8rem; }
.figures dd { margin: 0; font-size: 1.25rem; font-weight: 650; font-variant-numeric: tabular-nums; }
.waking { display: flex; margin: 0.5rem 0; border: 1px solid #ffffff40; border-radius: 0.3rem; overflow: hidden; font-size: 0.75rem; font-weight: 600; white-space: nowrap; }
.waking > span { padding: 0 0.4rem; }
.bands { position: relative; display: flex; flex: 1; }
.bands span { flex: 1; }
.bands b { position: absolute; translate: -50%; font-weight: inherit; }
.bands b.on-pale { color: var(--night); }
.bands b:last-child { right: 0.25rem; translate: none; }
.seats, .too-far, .too-early { font-size: 0.8rem; }

/* These lines keep their room while they're empty, so that the sliders stay put. */
.too-far, .too-early { height: 1.2rem; white-space: nowrap; }
.too-far span::before { content: ""; display: inline-block; width: 0.6em; height: 0.6em; margin: 0 0.6em 0 0.15em; border: 1.5px solid #fff; rotate: 45deg; }
.too-early, .early { color: #ffab5e; }
.too-early svg, .early svg { width: 1em; height: 1em; vertical-align: -0.15em; }
.too-early svg { margin-right: 0.35em; }
.early { margin-left: 0.2em; line-height: 0; }
.slider { display: grid; grid-template-columns: 6.4rem 1fr 3.2rem; align-items: center; gap: 0.4rem; min-height: 2.1rem; }
.slider span { color: var(--foreground); line-height: 1.1; }
.slider small { display: block; color: var(--muted-foreground); font-size: 0.7rem; }
.slider b { text-align: right; white-space: nowrap; font-variant-numeric: tabular-nums; }
.slider input { width: 100%; }
.bells .row { margin-top: 0.3rem; }

/* Earlier and Later line up with the sliders. Two quick taps are two presses, and not a zoom. */
.shifts { display: grid; grid-template-columns: 6.4rem 1fr 1fr; align-items: center; gap: 0.4rem; margin-bottom: 4px; }
.shifts button { height: 24px; min-height: 0; padding: 0; touch-action: manipulation; }

/* A school's slider has its window's ends and its lock underneath. */
.school { grid-template: "name slider bell" 20px "name window hold" auto / 6.4rem minmax(0, 1fr) 3.2rem; row-gap: 2px; margin-bottom: 3px; }
.school > span { grid-area: name; }
.school input { grid-area: slider; position: relative; height: 20px; min-height: 0; margin: 0; }
.window { grid-area: window; display: flex; align-items: center; justify-content: space-between; color: var(--muted-foreground); font-size: 0.75rem; }
.window select, .hold { height: 24px; min-height: 0; font-size: 0.8rem; }
.window select { width: 3.6rem; min-width: 0; padding: 0 0 0 0.4rem; background-position: right 9px center, right 5px center; background-size: 4px 4px; font-variant-numeric: tabular-nums; }
.window.is-open select { color: var(--muted-foreground); }
.window select.is-unfinished { color: #ffc520; }
.hold { grid-area: hold; justify-self: end; width: 2rem; padding: 0; color: var(--muted-foreground); }
.hold[aria-pressed="true"] { color: #ffc520; }

/* The band's ends are where the edges of the slider's 16px thumb stop. */
.band { grid-area: slider; width: calc((100% - 16px) * (var(--to) - var(--from)) + 22px); height: 20px; margin-left: calc((100% - 16px) * var(--from) - 3px); border: 1px solid; border-radius: 10px; background: color-mix(in srgb, currentColor 25%, transparent); }

/* The timeline */
.timeline { grid-area: timeline; display: grid; grid-template-columns: auto 1fr; gap: 2.25rem; padding: 0.6rem 1.5rem 0.6rem 1rem; }
.transport { display: grid; align-content: center; justify-items: center; gap: 0.3rem; }
.time { margin: 0; font-size: 2rem; font-weight: 650; font-variant-numeric: tabular-nums; }
.chart input { display: block; width: 100%; height: 1.2rem; }

/* The margins line the chart up with the middle of the slider's thumb. */
.schedule { position: relative; container-type: inline-size; height: clamp(6rem, 19dvh, 18rem); margin: 0 8px; padding-bottom: 1.1rem; }
.schedule span { position: absolute; pointer-events: none; }
.hour, .bell, .now { top: 0; bottom: 0; }
.hour { display: flex; align-items: end; padding-left: 0.25rem; border-left: 1px solid var(--line); color: var(--muted-foreground); font-size: 0.72rem; }
.bell { bottom: 1.1rem; border-left: 1px dashed; }
.now { width: 2px; margin-left: -1px; background: #ffc520; }

/* The numbers hang to the left of the hours and the scroll bar to the right, so neither moves a bar. */
.duties { height: 100%; margin: 0 -1.1rem 0 -2rem; overflow: hidden auto; scrollbar-width: thin; scrollbar-color: #4a5170 transparent; }
.duty { position: relative; display: block; width: calc(100cqw + 2rem); height: var(--row-height); min-height: 0; padding: 0; border: 0; border-left: 2rem solid transparent; border-radius: 0; outline-offset: -2px; }
.duty b { position: absolute; top: 0; right: calc(100% + 0.35rem); font-size: 0.85rem; font-weight: 600; line-height: var(--row-height); font-variant-numeric: tabular-nums; white-space: nowrap; }
.duty:hover, .duty[aria-pressed="true"] { background: #ffffff1a; }
.has-spotlight .duty[aria-pressed="false"] span { opacity: 0.35; }
.chain { top: calc(50% - 0.5px); height: 1px; background: #ffc520b0; }
.run { top: 22%; bottom: 22%; min-width: 2px; border-radius: 2px; background: currentColor; }

/* Help */
dialog.help { width: 52rem; max-width: calc(100vw - 2rem); }
.help h2 { outline: none; }
.help .shortcuts { display: grid; grid-template-columns: repeat(3, 1fr); gap: 0 2rem; margin-bottom: 1rem; }

/* Short of room, the tools show only their icons. */
@media (max-width: 79.5rem) {
  .toolbar button span { display: none; }
}

/* On a phone, the panel goes below the map and the page scrolls. */
@media (max-width: 50rem) {
  main { grid-template: "toolbar" auto "map" min(88vw, 75dvh) "timeline" auto "panel" auto / minmax(0, 1fr); height: auto; }
  .panel { border: 0; padding-block: 0.4rem 1rem; }
  .shifts { margin-bottom: 0.6rem; }
  .shifts button { height: 40px; }
  .toasts.on-top { --toasts-inset: 1rem 1rem auto auto; }
  .school { grid-template-rows: 28px auto; margin-bottom: 0.6rem; }
  .school input { height: 28px; }
  .window select, .hold { height: 36px; font-size: 1rem; }
  .window select { width: 4.5rem; padding-left: 0.3rem; }
  .hold { width: 36px; }
  .window { gap: 0.2rem; margin-right: -0.7rem; }
  .help .shortcuts { grid-template-columns: 1fr 1fr; }
  .toolbar { justify-content: center; }
  .timeline { gap: 1.75rem; padding-inline: 0.6rem; }
  .schedule { height: 9rem; }
  .label { padding: 0 0.25rem; font-size: 0.65rem; }
  .caption { inset-inline-end: 7.5rem; font-size: 0.72rem; line-height: 1.25; }
}

@media (max-width: 24rem) {
  .help .shortcuts { grid-template-columns: 1fr; }
}

/* Eight tools of a finger's size take all of 320 pixels, so the room around them goes. */
@media (max-width: 22.25rem) {
  .toolbar { padding-inline: 0; }
  .toolbar .segmented { flex-wrap: wrap; justify-content: center; gap: 0; width: 100%; padding-inline: 0; border-radius: 0; }
}
