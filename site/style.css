@import "stet/look";

@palette { color: #f0a830; gray: cool }

:root {
  --font-heading: "Iowan Old Style", "Palatino Linotype", Palatino, Georgia, "Liberation Serif", serif;
  --gold: #ffd76e;
  --blue: #8fe6f5;
}

body { background: #1b1d36 }

/* The room fills the window, and the middle column is left empty for the cupboard. */
main {
  position: relative;
  display: grid;
  grid-template: "board . desk" minmax(0, 1fr) / minmax(0, 20rem) 68dvh minmax(0, 20rem);
  gap: 1.5rem;
  justify-content: center;
  align-items: start;
  height: 100dvh;
  padding: 4dvh 1rem;
  outline: none;
  background: #1b1d36;
  font-variant-numeric: tabular-nums;
}

.stage, .stage canvas { position: absolute; inset: 0; width: 100%; height: 100% }

.stage, .charm {
  cursor: pointer;
  touch-action: none;
  user-select: none;
  -webkit-user-select: none;
  -webkit-tap-highlight-color: transparent;
}

.banner {
  position: absolute;
  bottom: 21%;
  left: 50%;
  translate: -50%;
  margin: 0;
  padding: 0.1rem 1rem 0.2rem;
  border-radius: 1rem;
  background: #7250b5d0;
  font-weight: 700;
}

/* Lengths are always blue and weights are always gold, here and on the cupboard's labels. */
.length { color: var(--blue) }
.weight { color: var(--gold) }

.desk {
  position: relative;
  grid-area: desk;
  container-type: inline-size;
  display: grid;
  grid-template-columns: minmax(0, 1fr);
  gap: 0.8rem;
  padding: 1rem 1.1rem;
  border: 2px solid #4a4f80;
  border-radius: 14px;
  background: #14162be6;
  box-shadow: 0 10px 30px #0007;
}

.gauges { display: grid; grid-template-columns: 1fr 1fr; gap: 0.3rem 0.5rem; margin: 0 }
.gauges dt { color: #b4b8dc; font-size: 0.85rem; font-weight: 400 }
.gauges dd { margin: 0; color: inherit; font-size: 1.6rem; font-weight: 700; line-height: 1.15; white-space: nowrap }
.gauges .jars { grid-column: 1 / -1; display: flex; flex-wrap: wrap; gap: 0 0.5rem; align-items: baseline }
.gauges .jars dd { font-size: 0.95rem; font-weight: 400 }

.cube-law { display: flex; gap: 1rem; align-items: center; margin: 0; padding-top: 0.8rem; border-top: 1px solid #4a4f80 }
.cube-law svg { flex: none; width: 5.5rem }
.cube-law path { stroke: #5a220c; stroke-width: 0.035; stroke-linejoin: round }
.cube-law figcaption { color: inherit; font-size: 1rem }
.cube-law p { margin: 0 }
.cube-law small { color: #b4b8dc; font-size: 0.78rem }

.remark { text-wrap: balance; display: grid; place-items: center; min-height: 2.6em; margin: 0; color: #dfe2ff; font-size: 0.9rem; font-style: italic; line-height: 1.3; text-align: center }

.charm { height: 3.5rem; border-radius: 12px; font-size: 1.15rem; font-weight: 700; box-shadow: 0 4px 0 #8f5a10 }
.charm.held { translate: 0 3px; background: #ffe9a8; box-shadow: 0 0 26px var(--gold) }

.toolbar { display: flex; flex-wrap: wrap; justify-content: center; margin: 0 -0.6rem -0.4rem }
.toolbar button { flex-direction: column; flex: auto; gap: 0.2rem; min-width: 0; height: 3rem; padding: 0 0.2rem; font-size: 0.72rem }

.blackboard {
  position: relative;
  grid-area: board;
  display: grid;
  gap: 0.6rem;
  padding: 1rem 1.1rem;
  border: 9px solid #83502f;
  border-bottom-width: 15px;
  border-radius: 7px;
  background: radial-gradient(ellipse at 30% 15%, #33564a, #20392f 75%);
  box-shadow: 0 10px 30px #0007, inset 0 0 14px #0008;
  color: #eef3e6;
}

.blackboard h1 { margin: 0; padding-bottom: 0.6rem; border-bottom: 2px dashed #ffffff40; color: #ffbd7a; font-size: 2.2rem; font-style: italic; line-height: 1.05 }
.blackboard h2 { margin: 0; font-size: 1.25rem }
.blackboard p { margin: 0; font-size: 0.95rem; line-height: 1.4 }
.blackboard .goal { color: var(--gold); font-size: 0.85rem }

dialog { border: 2px solid #4a4f80; background: #191c36; text-align: center }
dialog::backdrop { background: #0a0b1820; backdrop-filter: none }
dialog h2 { margin: 0; font-family: var(--font-heading); color: #ffbd7a; font-size: 2.3rem; font-style: italic }
dialog p { color: inherit; margin: 0.3rem 0 0; font-size: 1rem }
dialog footer { justify-content: center }

/* The verdict sits high, so that the tank shows below it. */
.verdict { width: min(25rem, 92vw); margin: 14dvh auto auto }

.marks { display: grid; grid-template-columns: repeat(3, 1fr); gap: 0.5rem; margin: 1.1rem 0 0; padding: 0; color: #9498bd; list-style: none }
.marks li { margin: 0 }
.marks svg { display: block; width: 3rem; height: 3rem; margin: 0 auto 0.3rem; stroke-width: 1.2 }
.marks .earned { color: var(--gold) }
.marks .earned svg { fill: currentColor; animation: pop 0.45s backwards }
.marks .earned:nth-child(2) svg { animation-delay: 0.18s }
.marks .earned:nth-child(3) svg { animation-delay: 0.36s }

@keyframes pop {
  from { scale: 0; rotate: -60deg }
  70% { scale: 1.25 }
}

@media (prefers-reduced-motion: reduce) {
  .marks .earned svg { animation: none }
}

.report { width: min(42rem, 94vw); max-width: none }
.report ol { display: grid; grid-template-columns: repeat(auto-fill, minmax(min(11rem, 45%), 1fr)); gap: 0.5rem; margin: 1.1rem 0 0; padding: 0; list-style: none }
.report li { margin: 0 }
.report li button { flex-direction: column; gap: 0.1rem; width: 100%; height: 100%; padding: 0.6rem 0.3rem; background: #252a4d; white-space: normal }
.report .current { box-shadow: inset 0 0 0 2px var(--gold) }
.stars { color: var(--gold); font-size: 1.3rem; letter-spacing: 0.1em }

.quizzes { margin-top: 1rem; padding-top: 0.5rem; border-top: 1px solid #4a4f80 }
.quizzes .row { justify-content: center }
.quizzes > .row { margin-top: 0.6rem }
.quizzes form { margin: 0 }
.quizzes input { width: 5.5rem; font-size: 1rem; text-align: center }
.quizzes .refusal { min-height: 1.5em; color: #f3a59c; font-size: 0.9rem }
.report footer { margin-top: 0.3rem }

/* Where the six buttons may not fit in one row, they make two rows of three. */
@container (max-width: 17rem) {
  .toolbar button { min-width: 33% }
}

@container (max-width: 15rem) {
  .gauges dd { font-size: 1.2rem }
  .cube-law { flex-direction: column; gap: 0.3rem; text-align: center }
}

@container (max-width: 13rem) {
  .charm { padding-inline: 0.3rem; font-size: 0.95rem }
}

/* With little room, the cupboard matters most, so the panels keep to what's needed for play. */
@media (max-aspect-ratio: 13/10), (max-height: 520px), (max-width: 1000px) {
  main { gap: 0.25rem; padding: 0.5rem }
  .blackboard { gap: 0.15rem; padding: 0.35rem 0.7rem; border-width: 4px }
  .blackboard h1 { padding: 0; border: 0; font-size: 1rem; letter-spacing: 0 }
  .blackboard h2 { font-size: 1rem }
  .blackboard p, .blackboard .goal, .remark { font-size: 0.78rem; line-height: 1.25 }
  .desk { gap: 0.3rem; padding: 0.35rem 0.7rem 0.4rem }
  .gauges dt { font-size: 0.72rem; line-height: 1.1 }
  .gauges dd { font-size: 1.15rem }
  .cube-law { display: none }
  .charm { height: 2.8rem }
  .verdict { margin-top: 5dvh }
}

@media (max-aspect-ratio: 13/10), (max-width: 560px) {
  main { grid-template: "board" auto "stage" minmax(15rem, 1fr) "desk" auto / minmax(0, 1fr); gap: 0; padding: 0 }
  .stage { position: relative; grid-area: stage }
  .blackboard { grid-template-columns: 1fr auto; align-items: baseline; border-radius: 0 }
  .blackboard h2 { order: -1 }
  .blackboard p { grid-column: 1 / -1 }
  .desk { border-width: 2px 0 0; border-radius: 0; box-shadow: none }
  .gauges { grid-template-columns: 1fr 1fr auto }
  .gauges .jars { display: block; grid-column: auto }
  .remark { min-height: 2.5em; margin-block: -0.25rem }
}

/* On a phone, a banner would hide a label, and the blackboard's shadow would dim his tag. */
@media (max-height: 520px), (max-width: 560px) {
  .banner { bottom: 0.2rem; left: 0.2rem; translate: none; padding-inline: 0.4rem; font-size: 0.7rem }
  .blackboard { box-shadow: inset 0 0 14px #0008 }
}

/* This is a small phone's desk, when it's beside the cupboard. */
@container (max-width: 10rem) {
  .gauges { grid-template-columns: repeat(auto-fit, minmax(3.7rem, 1fr)) }
  .gauges dd { font-size: 0.95rem }
  .gauges .jars dd { font-size: 0.78rem; white-space: normal }
  .charm svg { display: none }
  .toolbar button { height: 2.6rem; padding: 0; font-size: 0.66rem }
}
