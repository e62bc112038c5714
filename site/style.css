@import "stet/look";

@palette { color: #5cc8f0; gray: cool }

:root {
  --radius: 10px;
  --font-heading: "Iowan Old Style", Palatino, Georgia, "Liberation Serif", serif;
  --abyss: #061726;
}

/* Each section has all the rules for one part of the page, and ends with those for smaller windows.
   A phone held upright is up to 760 pixels wide, and one on its side is up to 520 high. */

/* ==== The page and its header ==== */

body { background: var(--abyss) }
button:not(.primary, .ghost, .plain) { background: #1d4058 }
button:not(.primary, .ghost, .plain):hover { background: #295572 }
h1, h2 { font-family: var(--font-heading) }

main {
  display: grid;
  grid-template: auto minmax(220px, 1fr) auto / minmax(0, 1fr);
  height: 100dvh;
  background: var(--abyss);
  color: #eaf6fc;
}

main > header { display: flex; align-items: center; gap: 8px; padding: 8px 16px }
h1 { margin: 0 auto 0 0; font-size: 1.3rem; font-weight: 600; white-space: nowrap }
.breaths { display: flex; align-items: center; gap: 6px; margin: 0; padding: 0 8px; font-variant-numeric: tabular-nums; white-space: nowrap }

.stage { position: relative }
canvas { position: absolute; width: 100%; height: 100%; touch-action: none }

@media (max-width: 760px) {
  main > header { gap: 0; padding: 4px 4px 4px 10px }
  h1 { font-size: 1rem; white-space: normal; line-height: 1.1 }
}
@media (max-height: 520px) {
  main { grid-template-rows: auto minmax(160px, 1fr) auto }
  main > header { padding-block: 0 }
}

/* ==== The hint, which hangs in the sky during a dive ====

   The camera keeps the pup below `hint_bottom`, in src/paint/camera.stet. If the hint moves or
   grows, change that too. */

.hint {
  position: absolute;
  top: 20px;
  left: 50%;
  translate: -50%;
  width: max-content;
  max-width: calc(100% - 24px);
  margin: 0;
  padding: 8px 18px;
  border-radius: 20px;
  background: #061726bb;
  font-size: 1.1rem;
  text-align: center;
  pointer-events: none;
}

@media (max-width: 760px) { .hint { top: 10px; font-size: 1rem } }
@media (max-height: 520px) { .hint { top: 6px; padding-block: 4px; font-size: 0.95rem } }
@media (max-height: 379px) { .has-pup .hint { top: 2px; padding-block: 2px } }

/* ==== The card, before and after a dive ====

   The window's size, in pixels, gives it one of three layouts:

                     up to 760 wide   761 to 999        1000 to 1279       1280 or more
   821 high or more  apart            sky (pup: apart)  sky                sky
   700 to 820        apart            apart             wide (pup: apart)  wide
   up to 699         apart            apart             apart              apart

   sky    It hangs over the top left of the sea.
   wide   It does the same, with its buttons beside its words, to clear the waves in a low sky.
   apart  The sea makes room for it: above in an upright window, and otherwise alongside.

   A wave can lift the pup high, so a card in the sky has to keep to its left. Where that's too
   narrow for the words, the card goes apart. */

.notice { display: grid; gap: 8px; padding: 14px 18px 16px; border-radius: 14px; background: #061726d9 }
.notice h2 { margin: 0; font-size: 1.45rem }
.notice h2 small { margin-left: 4px; font: 0.95rem var(--font-sans); color: #9db8c8 }
.notice p { margin: 0; line-height: 1.4; color: #d0e4ef }
.notice .how { color: #9db8c8 }
.notice .advice { color: #ffe9a8 }
.notice .primary { padding-inline: 20px; font-weight: 600 }
.notice .row { --gap: 8px; margin-top: 4px }
.switch { margin-left: auto; display: flex; align-items: center; gap: 8px; white-space: nowrap }
.stars { display: flex; flex-wrap: wrap; gap: 2px 16px; margin: 0; padding: 0; list-style: none; color: #8ba5b5 }
.stars li { display: flex; align-items: center; gap: 5px; margin: 0 }
.by-touch { display: none }
@media (pointer: coarse) { .by-touch { display: inline } .by-mouse { display: none } }

/* The sky layout. */
.notice { position: absolute; top: 16px; left: 16px; width: min(31rem, 100% - 32px); box-shadow: 0 8px 30px #0004 }

/* The wide layout. A card that's apart in such a window keeps the spacing, but has one column. */
@media (min-width: 1000px) and (max-height: 820px) {
  .notice { grid-template-columns: 1fr 13.5rem; gap: 6px 20px; width: min(48rem, 64%) }
  .notice > * { grid-column: 1 }
  .notice .row { grid-area: 1 / 2 / span 3; align-self: center; margin: 0 }
  .notice .row button { flex: 1; padding-inline: 8px }
  .notice .switch { justify-content: center; width: 100%; margin: 4px 0 0 }
}
@media (min-width: 1280px) and (min-height: 700px) and (max-height: 820px) {
  .has-pup .notice { width: min(48rem, 55% - 16px) }
}

/* The apart layout. A media query can't ask about the pup, so these two only name the stage `apart`,
   and the one block below applies wherever it has that name. */
@media (max-width: 760px), (max-width: 999px) and (max-height: 820px), (max-height: 699px) {
  .has-card { container: apart / inline-size }
}
@media (max-width: 999px), (max-width: 1279px) and (max-height: 820px) {
  .has-pup .has-card { container: apart / inline-size }
}
@container apart (min-width: 0) {
  canvas { grid-area: sea }
  .has-card .notice { position: static; grid-area: card; grid-template-columns: 1fr; width: auto; overflow: auto; box-shadow: none }
  .notice .row { grid-area: auto }

  @media (orientation: landscape) { .notice { align-content: start } }
}

/* No other layout uses these two areas. */
.has-card { display: grid; grid-template: "card" auto "sea" minmax(0, 1fr) / minmax(0, 1fr) }
@media (orientation: landscape) {
  .has-card { grid-template: "card sea" minmax(0, 1fr) / min(24rem, 50%) minmax(0, 1fr) }
}

/* In any layout, a card with little room is set tighter, to clear her fin or to keep its buttons in
   view. In turn, these are for a laptop, a phone held upright, one on its side, and the smallest. */
@media (min-width: 761px) and (min-height: 700px) and (max-height: 999px) {
  .notice { top: 8px; row-gap: 4px; padding-block: 8px 10px; font-size: 0.9rem }
}
@media (max-width: 760px) {
  .notice { gap: 5px; padding: 8px 12px 10px; font-size: 0.9rem }
  .notice h2 { font-size: 1.15rem }
  .notice .row { --gap: 6px; margin-top: 0 }
  .notice .row button { padding-inline: 10px }
  .stars { gap: 0 10px }
}
@media (max-height: 520px) {
  .notice { gap: 3px; padding: 6px 10px 8px; font-size: 0.85rem }
  .notice h2 { font-size: 1.05rem }
  .notice .row { margin-top: 0 }
}
@media (max-width: 760px) and (max-height: 379px), (max-width: 479px) and (max-height: 600px) {
  .notice p { font-size: 0.8rem; line-height: 1.15 }
}

/* ==== The strip below the sea ==== */

main > footer { display: grid; gap: 8px; padding: 4px 16px 12px }
.controls { display: flex; align-items: center; gap: 10px; height: 46px }
.air { display: flex; flex: 1; align-items: center; gap: 10px; min-width: 0; font-variant-numeric: tabular-nums }
.air progress { flex: 1; width: 0 }
.air span { width: 3.2em; text-align: right; white-space: nowrap }
.air.low { --primary: #ff7a6b; color: #ff9d91 }

.push { display: none; height: 46px; touch-action: none; user-select: none; -webkit-user-select: none }
@media (any-pointer: coarse) { .push { display: inline-flex } }

.waves { display: grid; grid-template-columns: repeat(5, minmax(0, 1fr)); gap: 8px; margin: 0; padding: 0; list-style: none }
.waves li {
  display: flex;
  flex-wrap: wrap;
  align-items: baseline;
  justify-content: space-between;
  margin: 0;
  padding: 6px 12px 7px;
  border: 1px solid #ffffff1c;
  border-radius: 10px;
  font-variant-numeric: tabular-nums;
  white-space: nowrap;
}
.waves b { color: var(--wave) }
.waves small { display: flex; gap: 0 8px; color: #9db8c8 }
.waves p { width: 100%; margin: 0 }
.waves .here { border-color: var(--wave) }
.waves .raised { background: color-mix(in srgb, var(--wave) 17%, transparent) }
.waves .absent { opacity: 0.45 }

@media (max-width: 760px) {
  main > footer { padding: 4px 8px 8px }
  .waves { gap: 4px }
  .waves li { display: block; padding: 4px 0; font-size: min(0.8rem, 2.7vw); text-align: center }
  .waves small { display: grid; font-size: inherit }
}

/* With three buttons beside it, the air's bar goes under its words. */
@media (max-width: 479px) {
  .controls:has(.air) { gap: 6px }
  .controls:has(.air) button { flex: none; padding-inline: 8px }
  .start-over { width: 44px }
  .air { flex-wrap: wrap; justify-content: space-between; gap: 2px 0; font-size: 0.85rem }
  .air progress { order: 1; flex-basis: 100% }
  .air span { width: auto }
}

@media (max-height: 520px) {
  main > footer { gap: 2px; padding-block: 2px 4px }
  .waves li { padding: 2px 6px; font-size: 0.78rem }
  .waves small { display: none }
  .waves p { width: auto }
}

/* ==== The replay's controls, in that strip ==== */

.readout { display: grid; width: 4em; margin: 0; line-height: 1.25; text-align: right; white-space: nowrap; font-variant-numeric: tabular-nums }
.has-pup .readout { width: 4.6em; font-size: 0.8rem; line-height: 1.15 }
.timeline { position: relative; display: grid; flex: 1; gap: 2px; height: 100% }
.timeline :is(svg, input) { position: absolute; inset: 0; width: 100%; height: 100%; margin: 0; padding: 0 }
.timeline figure { position: relative; margin: 0 }
.has-pup .timeline { margin-left: 2.6rem }
.timeline figcaption { position: absolute; top: 0; right: calc(100% + 5px); margin: 0; font-size: 0.68rem; line-height: 1; color: #9db8c8; text-align: right; white-space: nowrap }
.timeline figcaption b { display: block; color: #eaf6fc }
.timeline svg * { vector-effect: non-scaling-stroke }
.timeline rect { fill: #5cc8f022 }
.timeline polyline { fill: none; stroke: #fff; stroke-width: 1.5 }
.timeline .run { stroke-width: 10 }
.timeline .arrival { stroke-width: 2 }
.timeline input { appearance: none; background: none; cursor: ew-resize }
.timeline input::-webkit-slider-runnable-track { height: 100%; background: none }
.timeline input::-moz-range-track { background: none }
.timeline input::-webkit-slider-thumb { appearance: none; width: 4px; height: 46px; margin: 0; border: 0; border-radius: 2px; background: #5cc8f0 }
.timeline input::-moz-range-thumb { width: 4px; height: 46px; border: 0; border-radius: 2px; background: #5cc8f0 }

/* ==== An earned star, on a card or in the list of floes ==== */

.earned { color: #ffe466 }
svg.earned, .earned svg { fill: currentColor }

/* ==== The dialogs ==== */

dialog { width: min(36rem, 100% - 24px); max-width: none; background: #0b2336 }
dialog h2:focus { outline: none }
.floes { display: grid; grid-template-columns: repeat(auto-fit, minmax(9rem, 1fr)); gap: 10px }
.floes button { display: grid; grid-template-columns: 1fr; gap: 2px; padding: 0 12px 10px; overflow: hidden; border-radius: 10px; background: var(--abyss); text-align: left }
.floes button::before { content: ""; height: 44px; margin: 0 -12px 6px; background: linear-gradient(var(--zenith), var(--horizon)) }
/* The first floe gets the focus, which mustn't scroll the title away. */
.floes button:first-child { scroll-margin-top: 100dvh }
.floes button:hover { background: #12354f }
.floes [aria-current="true"] { box-shadow: 0 0 0 2px var(--primary) }
.floes small, .floes .best { color: #9db8c8 }
.floes .best { display: flex; justify-content: space-between; gap: 6px; white-space: nowrap }
.steps { display: grid; gap: 6px; margin: 0 }
.inputs { display: grid; grid-template-columns: auto 1fr; align-items: baseline; gap: 4px 14px; margin: 16px 0; padding: 12px 14px; border-radius: 10px; background: var(--abyss) }
.inputs dt { font-weight: 600 }
.inputs dd { margin: 0 }
