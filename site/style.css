@import "stet/look";
@palette { color: #5b84d6 }

:root {
  --font-size: 14px; --font-heading: "Iowan Old Style", Palatino, Georgia, serif;
  --notebook-width: 320px;
}
body { margin: 0; }
main { display: flex; height: 100dvh; }

.stage { display: flex; flex-direction: column; flex: 1; min-width: 0; }
.field { position: relative; flex: 1; }
.field canvas { position: absolute; inset: 0; width: 100%; height: 100%; cursor: crosshair; }
.field canvas:focus-visible { outline-offset: -2px; }
.aim {
  display: none; position: absolute; width: 36px; height: 20px; translate: -50% -50%; pointer-events: none;
  border: 2px solid #111934; border-radius: 50%; box-shadow: 0 0 0 2px white;
}
canvas:focus-visible + .aim { display: block; }
.clock {
  position: absolute; top: 0.8rem; right: 1rem; margin: 0; pointer-events: none;
  font: 1.35rem var(--font-heading); font-variant-numeric: tabular-nums lining-nums;
  color: white; text-shadow: 0 1px 6px #14204c;
}
.no-gpu { position: absolute; inset: 40% 1rem auto; text-align: center; }

.almanac {
  display: flex; flex-wrap: wrap; align-items: center; justify-content: center; gap: 0.2rem 1rem;
  padding: 0.3rem 0.6rem; background: #1a2550; font-variant-numeric: tabular-nums;
}
.almanac h2 { margin: 0; font-size: 1.1rem; line-height: 1.2; font-weight: 500; }
.almanac p { display: flex; align-items: center; gap: 0.3rem; margin: 0; white-space: nowrap; }
.almanac ol { display: flex; gap: 2px; margin: 0; padding: 0; list-style: none; }
.almanac li {
  display: grid; flex: 1; margin: 0; padding: 0.15rem 0.45rem; border-radius: 5px;
  line-height: 1.2; text-align: center; white-space: nowrap;
}
.almanac small { font-size: 12px; color: #b4c0e4; }
.almanac [aria-current="true"] { background: #2c3c74; box-shadow: inset 0 -2px #ffd23c; }
.almanac [aria-current="true"] small:first-child, .sack { color: #ffd23c; }

.controls {
  --gap: 0.4rem 0.6rem; box-sizing: border-box; min-height: 64px; padding: 0.45rem 0.6rem;
  justify-content: center; background: #111934;
}
.controls button { padding-inline: 0.5rem; }
.forecast { width: 15rem; gap: 0; text-align: center; white-space: nowrap; }
dialog { background: #1a2550; }

aside {
  --gap: 0.8rem; box-sizing: border-box; width: var(--notebook-width); padding: 1rem 1.1rem; overflow-y: auto;
  background: #111934;
}
aside h1 { font-size: 1.5rem; font-weight: 500; }
.notebook { --gap: 0.4rem; }
.arrival { color: #ffd23c; }
.doing { min-height: 3em; }
.kind-roost { --kind: #2b5a58; }
.kind-hedge { --kind: #4f7fd8; }
.kind-clearing { --kind: #e8683c; }
.kind-seed { --kind: #f0d078; }
.chart { width: 100%; overflow: visible; }
.chart rect { fill: var(--kind, white); shape-rendering: crispEdges; }
.chart text { fill: white; font-size: 23px; }
.chart line { stroke: white; stroke-width: 2; }
.hours text { text-anchor: middle; dominant-baseline: central; }
.grams text { text-anchor: end; dominant-baseline: central; }
.chart circle { fill: #ffd23c; stroke: #121828; stroke-width: 3; }
.legend span::before { content: "■ "; color: var(--kind); }
.flock { display: grid; grid-template-columns: repeat(4, 1fr); gap: 2px; }
.flock button { display: block; padding: 0.3rem 0.4rem; border-radius: 5px; font-size: 12px; text-align: left; }
.flock button[aria-pressed="true"] { background: #2c3c74; }
.flock span { display: block; height: 3px; background: #e8683c; transition: width 0.4s; }
.flock .enough { background: #ffd23c; }
.flock .lost { opacity: 0.45; text-decoration: line-through; }
.flock .lost span { transition: none; }

/* It lies over the field. On a phone it comes after the controls, and in a low window it covers them. */
.epilogue {
  --gap: 0.8rem; position: absolute; top: 3.2rem; left: 1rem; right: calc(var(--notebook-width) + 1rem);
  box-sizing: border-box; max-width: 860px; max-height: calc(100dvh - 14rem); margin-inline: auto; padding: 1rem 1.3rem;
  overflow-y: auto; border-radius: 10px; background: #111934; box-shadow: 0 4px 24px #14204c80;
}
.epilogue > h2 { font: 500 1.5rem var(--font-heading); outline: none; }
.epilogue dl { display: flex; flex-wrap: wrap; gap: 0.5rem 1.8rem; margin: 0; }
.epilogue dt { font-size: 12px; color: #b4c0e4; }
.epilogue dd { margin: 0; font: 1.5rem var(--font-heading); font-variant-numeric: lining-nums; }
.through dd { color: #ffd23c; }

.journal { --gap: 0.2rem; container: journal / inline-size; }
/* No line is lit under the pointer, since none can be picked. */
.journal tr { --row-background: transparent; }
.journal :is(th, td) { background: none; border-color: #2c3c74; }
.journal td:is([data-label="Caught"], [data-label="Starved"]) { white-space: normal; }
@container journal (width < 40rem) {
  .journal tbody tr {
    display: grid; grid-template-columns: repeat(3, 1fr); gap: 0.25rem 0.5rem;
    padding: 0.6rem 0; border-color: #2c3c74; background: none;
  }
  .journal td { display: block; padding: 0; }
  .journal tr::before, .journal tr::after { content: none; }
  .journal td::before { display: block; float: none; width: auto; margin: 0; padding: 0; font-size: 12px; }
  .journal td:first-child { grid-column: 1 / -1; }
  .journal td[data-label="Saw dawn"] { grid-area: 2 / 3; }
  .journal td:is([data-label="Caught"], [data-label="Starved"]) {
    display: grid; grid-column: 1 / -1; grid-template-columns: 3.5rem 1fr; gap: 0; align-items: baseline;
  }
}

@media (max-width: 760px) {
  main { display: block; height: auto; }
  .stage { height: 80svh; min-height: 320px; }
  .stage:has(.almanac) { height: min(80svh + 72px, 100svh); }
  .controls { --gap: 0.4rem; }
  .almanac ol { order: 1; width: 100%; }
  .almanac li { padding-inline: 0; }
  .epilogue { position: static; max-height: none; padding-inline: 1.1rem; border-radius: 0; background: #1a2550; box-shadow: none; }
  aside { width: auto; }
}

/* A touch screen's larger words would put the three buttons on two rows. */
@media (max-width: 359px) {
  .controls button { font-size: 14px; }
}

@media (max-height: 480px) {
  .almanac { row-gap: 0; padding-block: 0.1rem; }
  .almanac b + small { display: none; }
}

@media (max-height: 480px) and (min-width: 761px) {
  .epilogue { inset: 0 var(--notebook-width) 0 0; max-width: none; max-height: none; border-radius: 0; box-shadow: none; }
}

/* ## Messages
   They lie at the top right of the field, under the clock. Later rules override earlier ones. */

.toasts { --toasts-inset: 3rem calc(var(--notebook-width) + 1rem) auto auto; }
/* The newest message comes first. */
.toast:nth-child(n + 4 of [data-kind="info"]):not(:focus-within) { display: none; }

@media (max-width: 760px) {
  .toasts { --toasts-inset: 2.5rem 0.5rem auto; width: auto; max-width: none; }

  /* The ending is scrolled to the top of the window, so a message goes under its buttons and moves with them. */
  .epilogue .journal { anchor-name: --journal; }
  main:has(.epilogue) .toasts { --toasts-inset: calc(anchor(top) - 0.5rem) 0.5rem auto; position-anchor: --journal; }
}

/* A phone has room for one short message, whose OK does what the × would. */
@media (max-width: 760px), (max-height: 480px) {
  .toast { font-size: 14px; }
  .toast:not(:first-child), .toast [aria-label="Dismiss"] { display: none; }
}

/* Elsewhere the list is as high as its room, and shows as many as would fit at their longest. */
@media (min-width: 761px) and (min-height: 481px) {
  .field { anchor-name: --field; }
  .toasts {
    container: messages / size; pointer-events: none;
    height: min(anchor-size(--field height) - 3rem, var(--room, 100dvh));
  }
  .toast { pointer-events: auto; }

  /* The room ends above a question's buttons, and at the ending above the birds' names. */
  main:has(dialog[open]) .toasts { --room: calc(50dvh - 3rem); }
  main:has(.epilogue) .toasts { --room: min(19rem, 100dvh - 20rem); }
}
@container messages (height < 25.5rem) { .toast:nth-child(n + 4) { display: none; } }
@container messages (height < 19.5rem) { .toast:nth-child(n + 3) { display: none; } }
@container messages (height < 13.5rem) { .toast:nth-child(n + 2) { display: none; } }

/* Where the ending is in the way, or the picture is too low, messages lie over the title instead. */
@media (min-width: 761px) {
  main:has(.epilogue) .toasts { --toasts-inset: 0 0.5rem auto auto; max-width: calc(var(--notebook-width) - 1rem); }
}

@media (max-height: 480px) and (min-width: 761px) {
  .toasts { --toasts-inset: 0 0.5rem auto auto; max-width: calc(var(--notebook-width) - 1rem); }
}
