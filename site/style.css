@import "stet/look";

/* This is --amber. The palette is worked out as the site is built, so it can't use a variable. */
@palette { color: #ffb858; gray: cool }

:root {
  --night: #080a0f;
  --night-veil: rgb(8 10 15 / 0.7);
  --amber: #ffb858; /* The lamp, and stars */
  --cream: #ffe2b0; /* Headings */
  --mist: #dfe7ee; /* The line under the cave */
  --violet: #c4aaff; /* The sling's sliders, and the workshop's handles */
  --font-heading: "Iowan Old Style", "Palatino Linotype", Palatino, Georgia, "Liberation Serif", serif;
  color-scheme: dark;
}

html, body { background: var(--night) }

/* The cave is never less than 280 by 175 px. If that doesn't fit, the page scrolls up and down. */
main {
  display: grid;
  grid-template: auto minmax(175px, 1fr) auto / minmax(0, 1fr);
  height: 100dvh;
  background: var(--night);
}

/* The canvas is as large as fits, and keeps the cave's proportions. */
.stage {
  container-type: size;
  display: grid;
  place-content: center;
  justify-items: center;
  outline: none;
  cursor: grab;
  touch-action: none;
  user-select: none;
}

.stage.pulling { cursor: grabbing }

.picture { --width: min(100cqw, 160cqh); position: relative; width: var(--width) }
canvas { display: block; width: 100%; aspect-ratio: 16 / 10 }

/* The sling is 22.9% of the way across, so its long caption goes no further left than the cave. */
.caption {
  position: absolute;
  translate: max(-50%, -0.229 * var(--width)) 0;
  width: max-content;
  max-width: 72%;
  padding: 0.15em 0.7em;
  border-radius: 1em;
  background: var(--night-veil);
  font: italic clamp(0.75rem, 1.3cqw, 1.05rem) var(--font-heading);
}

.pulling .caption { opacity: 0.3 }
.turn-phone { display: none; color: var(--muted-foreground) }

header, footer {
  display: grid;
  grid-template-columns: 1fr auto 1fr;
  align-items: center;
  gap: 0.5rem 1rem;
}

header { padding: 0.75rem 1.25rem 0 }
footer { padding: 0 1.25rem 0.9rem }

h1, .tally dt, .aiming label {
  color: var(--muted-foreground);
  font: 500 0.7rem/1.4 var(--font-sans);
  letter-spacing: 0.1em;
  text-transform: uppercase;
}

/* A name may be one long word. */
h2, .picker b { overflow-wrap: anywhere }

hgroup h2, dialog h2, .workshop h2 { color: var(--cream); font: 1.6rem/1.2 var(--font-heading) }
hgroup h2 { margin: 0 }

.tally { display: flex; gap: 1rem; margin: 0; text-align: center }
.tally div { min-width: 5.5rem }
.tally dd { margin: 0; font: 1.4rem/1.3 var(--font-heading); font-variant-numeric: lining-nums tabular-nums }

footer [role="status"] {
  grid-column: 1 / -1;
  margin: 0;
  color: var(--mist);
  font: 1.15rem/1.3 var(--font-heading);
  text-align: center;
}

.history { display: flex }
.advice { justify-self: end }
.aiming { display: flex; align-items: center; gap: 1.25rem; height: 2.75rem }
.aiming label { width: 11rem; gap: 0 }
.aiming span { display: flex; justify-content: space-between }
.aiming b { color: var(--foreground); font-variant-numeric: tabular-nums }
.aiming input { width: 100%; accent-color: var(--violet) }

.menu { display: flex; justify-content: end; gap: 0.25rem }

.help, .share { width: 34rem }
.help ol { display: grid; gap: 0.6rem; padding-inline-start: 1.25rem; color: var(--muted-foreground) }
.help b { color: var(--foreground) }

.victory { display: flex; flex-wrap: wrap; align-items: center; justify-content: center; gap: 1rem; min-height: 2.75rem }
.victory b { color: var(--cream); font: 1.3rem var(--font-heading); font-variant-numeric: lining-nums }
.victory .stars { font-size: 1.6rem }

.stars { display: inline-flex; gap: 0.1em; color: #59616e }
.stars span { display: flex }
.stars svg { width: 1em; height: 1em }
.stars .earned { color: var(--amber) }
.stars .earned svg { fill: currentColor }

.picker { width: 58rem; max-width: calc(100vw - 1.5rem) }
dialog .row > * { margin-block: 0 }

.picker ul {
  display: grid;
  grid-template-columns: repeat(auto-fill, minmax(min(11rem, 45%), 1fr));
  gap: 0.75rem;
  padding: 0;
  list-style: none;
}

.picker li { display: grid; grid-template: 1fr / minmax(0, 1fr); margin: 0 }
.picker h3 { color: var(--cream); font: 1.25rem var(--font-heading) }
.picker .own li > button { grid-template-rows: auto 1fr auto; align-items: start }
.picker .actions { display: flex; flex-wrap: wrap }

.picker li > button {
  display: grid;
  grid-template-columns: 1fr;
  gap: 0.2rem;
  width: 100%;
  height: 100%;
  padding: 0.6rem;
  border: 1px solid var(--border);
  border-radius: var(--radius);
  background: var(--night);
  text-align: start;
}

.picker li > button:hover, .picker li > button[aria-current="true"] { border-color: var(--amber) }
.picker b { font: 1.05rem var(--font-heading) }
.picker small { display: flex; align-items: center; justify-content: space-between; color: var(--muted-foreground) }

.chart { width: 100%; height: auto; stroke: #66666e; stroke-width: 8 }
.chart .water { fill: #0b3238 }
.chart .boulder { fill: #24242a }
.chart .lamp { fill: var(--amber); stroke: none }
.chart .alcove { fill: var(--night) }
.chart.lit .water { fill: #1c5950 }
.chart.lit .alcove { fill: #ffd9a0; stroke: none }

/* The workshop is one column that scrolls, unless there's room for its tools beside the cave. */
.workshop { grid-area: 1 / 1 / -1 / -1; display: grid; grid-template-columns: minmax(0, 1fr); align-content: start }
.workshop > .row { padding: 0.5rem 0.75rem 0 }
.workshop h2 { margin: 0; outline: none }
.workshop aside { display: grid; grid-template-columns: minmax(0, 1fr); align-content: start; gap: 1rem; padding: 0.25rem 0.75rem 1rem }
.workshop aside > * { margin: 0 }
.workshop aside .row { --gap: 0.4rem }
.workshop form { display: grid; grid-template-columns: minmax(0, 1fr); gap: 0.5rem }
.workshop form > * { margin: 0 }
.workshop input, .workshop select { width: 100%; min-width: 0 }
.workshop select { height: auto; white-space: normal }
.fields { display: grid; grid-template-columns: 1fr 1fr auto; align-items: end; gap: 0.5rem }
.fields label:nth-child(3) { grid-column: 1 }
.fields button { grid-column: 3 }
.fields label:only-of-type { grid-column: 1 / 3 }

#refusal {
  min-height: 2.6em;
  margin: 0.25rem 0.75rem;
  color: var(--mist);
  font: 1.05rem/1.3 var(--font-heading);
  text-align: center;
}

#refusal.refused { color: #ff9c9c }

.bench { display: grid; place-items: center; user-select: none }
.bench .picture { --width: min(100%, max(280px, 112dvh)); outline: none; cursor: grab; touch-action: none }
.bench canvas { outline: 1px solid var(--border); outline-offset: -1px }
.bench svg { position: absolute; inset: 0; width: 100%; height: 100%; fill: none; pointer-events: none }
.bench svg * { vector-effect: non-scaling-stroke }
.bench .dragged { stroke: white; stroke-width: 2 }
.bench .unsound { stroke: #ff6e6e }
.bench .reach { stroke: rgb(150 245 215 / 0.5); stroke-dasharray: 4 5 }
.bench .handle { stroke: var(--violet); stroke-width: clamp(6px, 0.8vw, 10px); stroke-linecap: round }
.bench .chosen { stroke: #5ff0ff; stroke-width: clamp(12px, 1.4vw, 18px) }

@media (orientation: landscape) and (width >= calc(280px + 21rem)) {
  .workshop { grid-template: auto minmax(175px, 1fr) auto / minmax(280px, 1fr) minmax(0, 21rem); min-height: 0 }
  .workshop aside { grid-area: 1 / 2 / 4; overflow-y: auto; padding-top: 0.75rem }
  .bench { container-type: size }
  .bench .picture { --width: min(100cqw, 160cqh) }
}

/* The game's small layouts follow. Where things go changes at a limit in rem, since a larger font
   needs more room. Words shrink at a limit of their own, right after it. That counts each rem as
   16px, or else choosing a larger font could cross it and make a word smaller. */

/* In a narrow or a low window, the tally and the sliders each get a row. */
@media (width < 56rem) or (height < 30rem) {
  header, footer { grid-template-columns: 1fr auto; padding-inline: 0.75rem }
  .tally { grid-area: 2 / 1 / auto / -1; justify-content: space-around; gap: 0 }
  .tally div { min-width: 0 }
  .aiming, .victory { grid-area: 2 / 1 / auto / -1; gap: 0.75rem }
  .aiming label { flex: 1; width: auto }
  footer [role="status"] { display: grid; align-items: end; min-height: 3.9em }
}

@media (width < calc(56 * 16px)) {
  footer [role="status"] { font-size: 1.05rem }
}

/* On a phone that's held upright, the header is packed closer. */
@media (width < 30rem) {
  h1 { letter-spacing: 0.05em }
  .menu { gap: 0 }
  @media (orientation: portrait) { .turn-phone { display: block } }
}

@media (width < calc(30 * 16px)) {
  h1 { font-size: 0.6rem }
  hgroup h2 { font-size: 1.35rem }
  .victory .stars { font-size: 1.2rem }
  .victory b { font-size: 1.1rem }
}

/* With no room under the cave, this would push it up over the tally. */
@container (height < calc(100vw / 1.6 + 1.2rem)) {
  .turn-phone { display: none }
}

/* A window is only this narrow beside a larger font. What shared a row may then need one each. */
@media (width < 20rem) {
  header, footer { display: flex; flex-wrap: wrap; justify-content: space-between; column-gap: 0; padding-inline: 12px }
  .tally, .aiming, .victory, footer [role="status"] { flex: 100% }
  .tally { order: 1; flex-wrap: wrap; gap: 0 0.25rem }
  .tally dt { letter-spacing: 0 }
  .aiming { flex-wrap: wrap; height: auto; row-gap: 0.5rem }
  .aiming label { flex: 6rem }
  .aiming button { flex: auto }
  .history, .advice { order: 1 }
  footer button.ghost { padding-inline: 0.4rem }
  dialog { padding: 16px }
  .fields input { padding-inline: 6px }
  .picker ul { grid-template-columns: repeat(auto-fill, minmax(6.5rem, 1fr)) }
}

/* On a phone that's held sideways, everything else moves into a column beside the cave, if there's
   room for both. A scroll bar's width comes out of the column. */
@media (height < 30rem) and (orientation: landscape) and (width >= calc(280px + 17rem)) {
  main { grid-template: auto minmax(0, 1fr) / minmax(280px, 1fr) minmax(0, 17rem) }
  .stage { grid-area: 1 / 1 / 3 }
  header, footer { grid-column: 2; gap: 0.25rem 0; padding: 0.5rem 0.5rem 0.25rem 0 }
  footer { grid-template-rows: 1fr }
  hgroup, .menu { grid-column: 1 / -1; text-align: center; justify-content: center }
  /* This may spread into the gaps beside it. If it needs more, the page scrolls. */
  footer [role="status"] { min-height: auto; margin-block: -0.25rem }
  footer button.ghost { padding-inline: 0.4rem }
  .aiming, .victory { gap: 0.5rem }
  .aiming label { letter-spacing: 0 }
}

@media (height < calc(30 * 16px)) and (orientation: landscape) and (width >= calc(280px + 17 * 16px)) {
  hgroup h2 { font-size: 1.2rem }
  .tally dd { font-size: 1.1rem }
  footer [role="status"], .victory .stars, .victory b { font-size: 0.9rem }
}
