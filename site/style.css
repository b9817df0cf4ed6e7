@import "stet/look";
@palette { color: #e2a654; gray: warm }

/* Each part is styled first for a wide table. The last two sections say what other kinds of window
   change, and where the list of years stands in each. */

:root {
  --font-heading: "Iowan Old Style", "Palatino Linotype", Palatino, Georgia, serif;
  --radius: 0.7rem;
  --cream: #f6e8cf;
  --faded: #c3b59b;
  --amber: #edb562;
  --year: #8fe9ff;

  /* The two side columns and the slider's buttons take 44rem, and the slider needs the rest. */
  --largest-text: calc((100vw - 130px) / 44);

  /* A touch table is large, so everything grows with the screen. */
  font-size: min(max(13px, min(1.2vw, 2vh)), var(--largest-text));
}

html, body { height: 100%; overflow: hidden; background: #0d110b; }

main {
  position: fixed;
  inset: 0;
  display: grid;
  grid-template: "plaque stage controls" minmax(0, 1fr) "plaque timeline controls" auto / 15.5rem minmax(0, 1fr) 11.5rem;
  padding: 1rem;
  color: var(--cream);
  font-size: 1rem;
  user-select: none;
  touch-action: none;
}

canvas { position: fixed; inset: 0; width: 100%; height: 100%; touch-action: none; }
#stage { grid-area: stage; container-type: inline-size; position: relative; display: grid; place-items: center; pointer-events: none; }

#stage button { pointer-events: auto; }
#hint, #keys { position: absolute; bottom: -0.4rem; margin: 0; padding: 0.3rem 1rem; border-radius: 1rem; text-align: center; background: rgb(20 16 11 / 0.8); }

/* The canvas fills the window, so its focus ring has to go inside it. */
canvas:focus-visible { outline: 3px solid var(--amber); outline-offset: -3px; }
canvas:focus-visible ~ #stage #hint, canvas:not(:focus-visible) ~ #stage #keys { display: none; }

.panel {
  position: relative;
  padding: 1rem;
  border-radius: 1rem;
  background: rgb(20 16 11 / 0.95);
}

/* The plaque */

.plaque { grid-area: plaque; display: flex; flex-direction: column; gap: 0.6rem; pointer-events: none; }
h1 { font-size: 1.3rem; font-weight: 400; color: var(--amber); }
.plaque > * { pointer-events: auto; }
.plaque p { margin: 0; }
#date { display: flex; align-items: center; gap: 0.6rem; }
#looking-back { max-width: 6.6em; font-size: 0.9rem; line-height: 1.2; color: var(--year); }
#year { font: 3.4rem/1.15 var(--font-heading); font-variant-numeric: lining-nums tabular-nums; }
.plaque dl { display: grid; grid-template-columns: 3fr 4fr 4.4fr; gap: 0; margin: 0.2rem 0 0.7rem; }
.plaque dl > div { display: block; white-space: nowrap; }
.plaque dt { font-size: 0.75rem; color: var(--faded); }
.plaque dd { margin: 0; font-variant-numeric: tabular-nums; }
#portrait { position: relative; flex: 1; min-height: 0; max-height: 19rem; }
#story { min-height: 4.3em; font-size: 0.92rem; line-height: 1.42; }

/* The controls */

/* They start at the top, so that the tray can't move "Start over" to where "New seed" was. */
#side { grid-area: controls; align-self: start; position: relative; display: flex; flex-direction: column; gap: 0.4rem; }
.controls { display: grid; gap: 0.9rem; padding: 0.7rem; }
.controls button, #timeline button, #tray > header button, #years > header button { min-width: 0; height: 3rem; padding: 0 0.7rem; border: 0; font-size: 1rem; color: inherit; background: rgb(255 235 200 / 0.08); }
.controls button[aria-pressed="true"] { color: #24170a; background: var(--amber); }
.controls svg, #timeline svg { flex: none; width: 1.3rem; height: 1.3rem; }
.tools { display: grid; gap: 0.3rem; }
.tools button { justify-content: start; }
.paces { display: grid; grid-auto-flow: column; gap: 0.3rem; }
.rain { display: grid; grid-template-columns: auto 1fr auto; align-items: center; text-align: center; }
.rain input { grid-column: 1 / -1; width: 100%; height: 2.4rem; accent-color: #79b8dd; }

#question { display: grid; grid-template-columns: 1fr 1fr; gap: 0.3rem; padding: 0.45rem 0.5rem; }
#question p { grid-column: 1 / -1; margin: 0; font-size: 0.8rem; line-height: 1.1rem; text-align: center; }
#question button { min-width: 0; height: 2.6rem; padding: 0 0.3rem; font-size: 0.9rem; line-height: 1.1; white-space: normal; }

/* The slider and its buttons */

#timeline { grid-area: timeline; container-type: inline-size; display: flex; align-items: center; gap: 0.3rem; height: 4rem; margin: 0.6rem 0.6rem 0; padding: 0.5rem; --thumb: 1.3rem; }
#timeline button { flex: none; gap: 0.2rem; }
#timeline button[aria-disabled="true"] { opacity: 0.4; }
#timeline #now[aria-disabled="false"] { color: #06222a; background: var(--year); }

/* "Earlier" and "Later" have words only where the slider can spare the room. That's never in a
   narrow window. Elsewhere the buttons take 18rem with their words, and the slider needs 130px. */
#timeline button span { display: none; }

@media (width > 580px) {
  @container (width > calc(18rem + 130px)) {
    #timeline button span { display: block; }
  }
}

/* The thumb's center runs from one end of the track to the other. The track takes the touches. */
#track { position: relative; flex: 1; height: 100%; margin: 0 var(--thumb); cursor: pointer; touch-action: none; }
#track::before { content: ""; position: absolute; inset: -0.5rem calc(var(--thumb) * -1); }
#track > * { position: absolute; margin: 0; pointer-events: none; }
#track input { top: 0.4rem; left: calc(var(--thumb) / -2); width: calc(100% + var(--thumb)); max-width: none; height: 2rem; min-height: 0; }
#track input::-webkit-slider-thumb { width: var(--thumb); height: var(--thumb); }
#track input::-moz-range-thumb { width: var(--thumb); height: var(--thumb); }
#track i { top: 0; bottom: 1.75rem; width: 0.25rem; translate: -50%; clip-path: inset(calc(var(--lane) * 0.2rem) 0 0); background: currentColor; }
#track p { inset: auto calc(var(--thumb) / -2) -0.15rem; display: flex; justify-content: space-between; font-size: 0.72rem; color: var(--faded); }

/* The handle at the pith */

#pith, .reading { position: fixed; margin: 0; pointer-events: none; }
#pith { width: 40px; height: 40px; translate: -50% -50%; border: 2px solid #daf9ff; border-radius: 50%; box-shadow: 0 0 0 1.5px #1a3445, inset 0 0 0 1px #1a3445; }
#pith::after { content: ""; position: absolute; inset: -2px; border: inherit; border-radius: inherit; animation: beckon 2.6s ease-out infinite; }
.reading { translate: -50% -3.6rem; z-index: 1; padding: 0.2rem 0.8rem; border-radius: 1rem; white-space: nowrap; background: #14100b; }

@keyframes beckon { 60%, 100% { scale: 1.8; opacity: 0; } }

@media (prefers-reduced-motion: reduce) {
  #pith::after { animation: none; }
}

/* The tray */

#tray { grid-area: 3 / 1 / 4 / -1; position: relative; height: 11.6rem; margin-top: 0.8rem; padding: 0.35rem 0.5rem 0 1rem; }
#tray > header { display: flex; align-items: center; gap: 0.4rem; }
#tray > header button { height: 2.4rem; flex: none; }
#tray h2 { margin: 0 0.6rem 0 0; font: 1.3rem var(--font-heading); color: var(--amber); }
#findings { flex: 1; display: flex; flex-wrap: wrap; gap: 0 1.2rem; line-height: 1.2; }
#findings p { margin: 0; }
#finding { white-space: nowrap; color: var(--year); }
#slot { position: absolute; inset: 6.6rem 1.6rem auto; height: 2.3rem; }
#slot > * { animation: appear 0.4s 0.8s backwards; }
#slot ul { margin: 0; padding: 0; list-style: none; }
#rod { position: absolute; inset: 0; cursor: pointer; touch-action: none; }
#rod::before { content: ""; position: absolute; inset: -0.5rem -1rem -1rem; }
#rod i { position: absolute; z-index: 1; top: -0.15rem; bottom: -0.15rem; min-width: 4px; translate: -50%; border-block: 0.4rem solid var(--year); background: rgb(0 190 255 / 0.4); pointer-events: none; }
.tick { position: absolute; pointer-events: none; top: 100%; translate: -50%; padding-top: 0.3rem; font-size: 0.72rem; line-height: 1.25; color: var(--faded); background: linear-gradient(currentColor 0 0) top / 1px 0.3rem no-repeat; }

@keyframes appear { from { opacity: 0; } }

/* A flag is a bracket on the core (i), a line (svg), and the words (button). */

.flag i { position: absolute; bottom: 100%; min-width: 2px; height: 0.3rem; translate: -50%; background: currentColor; pointer-events: none; }
.flag svg { position: absolute; left: 0; bottom: 100%; width: 100%; height: 2.55rem; scale: 1 -1; overflow: visible; pointer-events: none; }
.flag polyline { fill: none; stroke: currentColor; stroke-width: 1.5px; vector-effect: non-scaling-stroke; }
.flag button { position: absolute; bottom: calc(100% + 1.05rem); display: flex; justify-content: center; align-items: center; width: auto; height: 1.2rem; min-height: 0; padding: 0; border: 1px solid; border-radius: 0.3rem; font-size: 0.85rem; font-weight: 500; line-height: 1; white-space: nowrap; color: inherit; background: #15120c; }
.flag.raised button { bottom: calc(100% + 2.55rem); }
.flag.below i { top: 0; height: 100%; background: repeating-linear-gradient(currentColor 0 4px, #15120c 4px 7px); }
.flag.below svg { top: 100%; scale: none; }
.flag.below button { top: calc(100% + 1.3rem); bottom: auto; }

.fire { color: #ff8a4c; }
.post { color: #cfd4da; }
.pulled { color: #6fdcc0; }
.lean { color: #d9a3f0; }
.drought { color: #f2d264; }
.healed { color: #a9dc72; }
.downpour { color: #84c8f2; }
.missing { color: #ff7f96; }

/* The list of years */

#years { contain: size; display: grid; grid-template: auto minmax(0, 1fr) / minmax(0, 1fr); padding: 0.5rem 0.4rem; font-size: 0.8rem; background: #14100b; }
#years > header { display: flex; align-items: center; gap: 0.4rem; }
#years > header button { height: 2.4rem; flex: none; }
#years h2 { flex: 1; margin: 0 0 0 0.25rem; font-size: 1em; color: var(--amber); }
#rows { margin: 0; padding: 0; font-size: inherit; scrollbar-width: thin; touch-action: none; --row-background: #14100b; }

/* A row that's scrolled to has to clear the heading, which is taller than 3rem on a phone's side. */
#rows { scroll-padding-top: max(3rem, 2.5em); }
#years :is(th, td) { min-width: 0; height: auto; padding: 0.4em 0.25em; font-size: inherit; }
#years tbody tr { cursor: pointer; }
#years tr[aria-current="true"] { color: var(--year); }
#years th button { margin-inline: 0; padding-inline: 0; }
#years td:nth-child(2) { min-width: 4.2em; }
#years td:last-child { overflow-wrap: anywhere; }

/* The kinds of window

   A window is either wide or upright, and a square one is upright. Either kind may also be narrow.
   The heights below allow for a core in the tray and the question, both at once. */

/* A wide window has the plaque on the left, and the controls on the right. */
@media (orientation: landscape) {
  /* The longest hint is 30rem wide, and the zoom buttons take 7.2rem. On a stage that can't leave
     that much on both sides of it, the hint keeps to their left. */
  @container (width <= 45rem) {
    #hint, #keys { inset-inline: 0.6rem 7.2rem; width: fit-content; margin-inline: auto; }
  }

  /* A low one. The controls, the question and the tray stack to 49rem, which is nearly 640px in the
     usual smallest text. So the question moves to the left of the controls, onto the stage. */
  @media (height <= 639px) {
    main { --question-room: 12rem; }
    #question { position: absolute; right: calc(100% + 0.4rem); width: 100%; }
  }

  /* A phone on its side. The controls and the tray alone stack to 44.6rem, which is 580px in that
     text. So the text shrinks until they fit. */
  @media (height <= 580px) {
    :root { font-size: min(2.24vh, var(--largest-text)); }
  }
}

/* An upright window has the plaque on top, and the controls at the bottom. */
@media (orientation: portrait) {
  :root { font-size: max(12px, min(2.4vw, 1.4vh)); }
  main { grid-template: "plaque" auto "stage" minmax(0, 1fr) "tray" auto "controls" auto "timeline" auto / minmax(0, 1fr); padding: 0.6rem; }
  .plaque { flex-direction: row; }
  .plaque .panel { flex: 1; padding: 0.7rem 0.9rem; }
  #year { font-size: 2.4rem; }
  #portrait { flex: 0 0 11rem; }
  #hint, #keys { top: 0.5rem; bottom: auto; }
  #tray { grid-area: tray; margin: 0 0 0.6rem; }
  #timeline { margin: 0.4rem 0 0; }
  #tray h2 { display: none; }
  #side { flex-direction: column-reverse; }
  #question { grid-template-columns: 1fr 2fr 1fr; align-items: center; }
  #question .danger { order: -1; }
  #question p { grid-column: auto; font-size: 1rem; }
  .controls { grid-template-columns: minmax(0, 1fr) auto auto; gap: 0.6rem; align-items: center; }
  .tools { grid-column: 1 / -1; grid-template-columns: repeat(5, 1fr); }
  .tools button { flex-direction: column; justify-content: center; gap: 0.2rem; height: 4rem; padding: 0; font-size: min(0.9rem, 3vw); }

  /* One that isn't narrow. The portrait's place widens to hold the list. The question's 4.5rem are
     kept for it, or "Start over" could come up under a finger that's meant for a label. */
  @media (width >= 581px) {
    main:has(#years) #portrait { flex-basis: 20rem; }
    main:not(:has(#question)) #tray { margin-bottom: 4.5rem; }
  }

  /* A short one. At 760px the trunk is down to about 200px of the height, so the title and the
     portrait give way, and the rest closes up. */
  @media (height <= 759px) {
    main { padding-block: 0.3rem; }
    h1, #portrait { display: none; }
    .plaque .panel { display: grid; grid-template-columns: 1fr auto; align-items: center; padding: 0.3rem 0.7rem; }
    #year { font-size: 2rem; }
    .plaque dl { grid-template-columns: repeat(3, auto); gap: 0.6rem; margin: 0; }
    #story { grid-column: 1 / -1; min-height: 2.84em; }
    #hint, #keys { top: 0.2rem; line-height: 1.2; }
    #tray { margin-bottom: 0.3rem; }
    .controls { gap: 0.3rem; padding: 0.4rem; }
    .tools button { height: 3.2rem; }
  }

  /* A very short one. At 620px the trunk is down to that again, so the caption goes too. */
  @media (height <= 619px) {
    #story { display: none; }
  }
}

/* A narrow window is a phone's. Much under 580px, the plaque and the list don't fit side by side,
   and the tray's heading has to close up to fit. */
@media (width <= 580px) {
  #year-by-year svg { display: none; }
  #findings { font-size: min(1rem, 3vw); }
}

/* Where the list stands

   Nothing above places it, and every window meets just one of these three conditions. */

/* On a wide table it takes the portrait's place, under the 15.4rem of the plaque's words. */
@media (orientation: landscape) and (height > 580px) {
  #years { grid-area: plaque; margin-top: 15.9rem; }
}

/* On an upright table it takes the portrait's place too, which is beside those words. */
@media (orientation: portrait) and (width > 580px) and (height > 759px) {
  #years { grid-area: plaque; justify-self: end; width: 20rem; }
}

/* In a narrow window, a short upright one or a phone on its side, it can be read only if it covers
   the trunk. Its text doesn't shrink with the page's, and it leaves room for the question. */
@media (width <= 580px), (height <= 580px), (orientation: portrait) and (height <= 759px) {
  #years { grid-area: stage; z-index: 1; justify-self: start; width: min(100% - var(--question-room, 0px), 30em); margin: 0.4rem 0; font-size: 13px; }
  main:has(#years) :is(#hint, #keys) { visibility: hidden; }

  /* It covers the plaque too where the stage is too low for its rows, as in a very short upright
     window, or leaves them under 20em of width, as on a phone's side that's squarer than 7 by 4. */
  @media (orientation: portrait) and (height <= 619px), (height <= 580px) and (aspect-ratio <= 7 / 4) {
    #years { grid-area: plaque / plaque / stage / stage; margin-top: 0; }
  }

  /* Its 390px and the zoom buttons need 500px between them, so here it would lie over those. */
  @media (width <= 500px) {
    main:has(#years) #stage button { visibility: hidden; }
  }
}
