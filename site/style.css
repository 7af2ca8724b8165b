@import "stet/look";

@palette { color: #3fb8c9 }

:root {
  --font-heading: "Iowan Old Style", "Palatino Linotype", Palatino, Georgia, "Liberation Serif", serif;
  --radius: 10px;
  --abyss: #061224;
  --slate: #0d2038;
  --edge: #24415f;
  --foam: #e6f4fa;
  --mist: #9db8cc;
  --food: #d6f28a;
  --flow: #7de6ff;
  --young: #ffe0b8;
  --lost: #ff93a4;
  --crab: #ffa47a;
}

body { margin: 0; background: var(--abyss); color: var(--foam) }
h1, h2 { font-family: var(--font-heading); font-weight: 500; letter-spacing: 0 }
footer button:not(.primary) { background: #1c3a5a }
footer button:not(.primary):hover { background: #264c74 }

/* The frame */
.game {
  display: grid;
  grid-template: auto minmax(0, 1fr) / minmax(0, 1fr);
  height: 100dvh;
  min-height: 36rem;
  background: var(--abyss);
}
.game > header {
  display: flex;
  align-items: center;
  gap: 0.5rem 1.75rem;
  padding: 0.45rem 1rem;
  border-bottom: 1px solid var(--edge);
}
h1 { margin: 0; font-size: 1.3rem; font-style: italic; line-height: 1.1; white-space: nowrap }
hgroup p { margin: 0; color: var(--mist); font-size: 0.8rem; line-height: 1.1 }
.tools { display: flex; gap: 0.15rem }
main { display: grid; grid-template: minmax(0, 1fr) / minmax(0, 1fr) 19.5rem }
.stage, .overlay { grid-area: 1 / 1; position: relative; container-type: size }
.scene, .scene canvas { display: block; width: 100%; height: 100% }
.pip { --shell: #ff98a1 }
.juno { --shell: #ffc266 }

/* What lies over the scene */
.prompt {
  position: absolute;
  inset: 0.7rem 1rem auto;
  text-align: center;
  text-shadow: 0 1px 8px var(--abyss);
  /* In a short window its last line can lie over the top doors. */
  pointer-events: none;
}
.prompt h2 { margin: 0; font-size: clamp(1.15rem, 3.6cqh, 1.9rem) }
.prompt em { color: var(--shell) }
.prompt p { max-width: 46rem; margin: 0.15rem auto; font-size: clamp(0.8rem, 2.1cqh, 1.1rem); line-height: 1.35; text-wrap: balance }
.prompt .meanwhile { margin-top: 0.5rem; font-family: var(--font-heading); font-style: italic; opacity: 0.7 }

/* This is the box that art/easel.stet fits the scene into. */
.places {
  --unit: min(100cqw / 1000, 100cqh / 720);
  position: absolute;
  inset: auto 0 0;
  margin: auto;
  width: calc(1000 * var(--unit));
  height: calc(720 * var(--unit));
  font-size: max(10.5px, 13 * var(--unit));
}
.places h2 { display: none }
.patches { --tint: var(--food) }
.doors { --tint: var(--flow) }
.finds { --tint: #dcc6ff }
.pinned { position: absolute; translate: -50% calc(-40 * var(--unit)) }
.pinned .order { padding: calc(59 * var(--unit)) 0 0 }
.doors .pinned { translate: calc(-18 * var(--unit)) -50% }
.doors .pinned .order { padding: 0.3em 0 0.3em calc(42 * var(--unit)) }
.doors .left { translate: calc(18 * var(--unit) - 100%) -50% }
.doors .left .order { padding: 0.3em calc(42 * var(--unit)) 0.3em 0 }

.order { display: block; background: none; font: inherit; cursor: pointer; outline: none }
.order span {
  display: grid;
  padding: 0.15em 0.55em;
  border: 1px solid color-mix(in srgb, var(--tint) 35%, transparent);
  border-radius: 0.6em;
  background: rgb(6 18 36 / 0.62);
  color: var(--foam);
  line-height: 1.18;
  text-align: center;
  white-space: nowrap;
  transition: 0.2s;
}
.order b { font-weight: 600 }
.order small { color: var(--tint); font-size: 0.88em }
.order:hover span { border-color: var(--tint); background: #16395a }
.order:focus-visible span { outline: 2px solid var(--foam) }
.order.refused { cursor: help }
.order.refused span { border-color: transparent; background: rgb(6 18 36 / 0.2); color: var(--mist) }
.order.refused small { color: var(--mist) }
.order.refused b { font-weight: 400 }

/* The panel */
aside {
  display: flex;
  flex-direction: column;
  gap: 0.6rem;
  padding: 0.8rem;
  overflow-y: auto;
  border-left: 1px solid var(--edge);
  font-size: 0.875rem;
}
aside p, aside h2, aside dl, aside dd { margin: 0 }
aside small, dialog small { color: var(--mist) }
.pair { display: grid; gap: 0.6rem }
.shrimp {
  display: grid;
  gap: 0.2rem;
  width: 100%;
  padding: 0.5rem 0.75rem;
  border: 1px solid var(--edge);
  border-radius: var(--radius);
  background: var(--slate);
  text-align: left;
  opacity: 1;
}
.shrimp[aria-pressed="true"] { border-color: var(--shell); box-shadow: 0 0 14px -4px var(--shell) }
.shrimp > span { display: flex; justify-content: space-between; align-items: baseline }
.shrimp em { color: var(--shell); font: italic 1.35rem var(--font-heading) }
.gauge { width: 100% }
.gauge circle { fill: none; stroke: var(--foam); stroke-width: 0.5 }
.gauge .body { fill: var(--shell); stroke: none; transition: r 0.5s }
.gauge .lost { opacity: 0.3 }
.gauge .closing .door { stroke: var(--lost); stroke-dasharray: 1 1 }
.gauge path { stroke: var(--foam); stroke-width: 0.5 }
.chores { --tint: var(--shell); display: grid; grid-template-columns: repeat(auto-fit, minmax(3rem, 1fr)); gap: 0.4rem }
.chores .order { padding: 0 }
.chores .order span { padding: 0.55rem 0; background: var(--slate); font-size: 0.95rem }
.chores .take-back { --tint: var(--foam) }
.chores .take-back span { place-content: center; height: 100%; min-height: 3rem; padding: 0; white-space: normal }
.take-back b { width: min-content }
.crab-notice { color: var(--crab); font-size: 0.8rem; line-height: 1.3; text-align: center; text-wrap: balance }
.stores div { display: flex; justify-content: space-between; align-items: baseline; padding: 0.25rem; border-bottom: 1px solid #16304b }
.stores dt { color: var(--mist) }
.stores dd { font-weight: 600; font-variant-numeric: tabular-nums }
.stores .larder dd { color: var(--food); font-size: 1.3rem }
.forecast { margin-top: auto; padding: 0.4rem; color: var(--mist); text-align: center }
.forecast small { display: block; margin-top: 0.5rem; line-height: 1.35 }
.forecast .shortfall { color: var(--food) }
.forecast strong { display: block; color: var(--young); font: 2.4rem/1.15 var(--font-heading) }
.toasts { --toasts-inset: auto 0.8rem 0.8rem auto; max-width: 18rem }
/* The last molt's toast is still up as the years begin, so it moves off their Skip button. */
.game:has(.chronicle) .toasts { --toasts-inset: auto 0.8rem 4.2rem auto }

/* The years */
.timeline { flex: 1; display: flex; align-items: center; gap: 0.75rem; min-width: 0 }
.timeline p { display: grid; flex: none; width: 6rem; margin: 0; line-height: 1.2; text-align: right }
.timeline small { color: var(--mist) }
.timeline ol { flex: 1; display: flex; gap: 3px; min-width: 0; margin: 0; padding: 0 }
.timeline li {
  flex: 1;
  display: flex;
  min-width: 0;
  height: 1.8rem;
  margin: 0;
  border-radius: 5px;
  background: linear-gradient(#2a6a8c, #2a6a8c) no-repeat #10263f;
  color: var(--lost);
  transition: background-color 0.6s, background-size 0.35s linear;
}
.timeline button { flex: 1; display: grid; place-content: center; min-width: 0; padding: 0; border-radius: inherit; color: inherit; cursor: help }
.timeline .weather-calm, .timeline .sheltered { color: var(--mist) }
.timeline .weather-bloom { color: var(--food) }
.timeline .crab-year { flex: 1 0 2.4rem }
.timeline .crab-year button { place-items: center; gap: 0; line-height: 1 }
.timeline .crab-year svg { width: 0.85rem; height: 0.85rem }
.timeline .crab-year small { color: #ffc9ad; font-size: 0.72rem; white-space: nowrap }
.timeline .crab-year .shooed, .timeline .crab-year .spared { color: var(--foam); opacity: 0.7 }
.timeline .crab-year .plugged { text-decoration: line-through }
.timeline .bred { background-color: #5c4038 }
.chronicle .forecast { margin: 0 }
.chronicle .forecast strong { font-size: 3.6rem }
.chronicle .plugs { color: var(--crab); text-align: center }
.chronicle ol { margin: 0; padding: 0 }
.chronicle li {
  display: flex;
  justify-content: space-between;
  align-items: center;
  margin: 0;
  padding: 0.4rem 0 0.55rem;
  background: linear-gradient(90deg, #ff98a1, #ffc266) no-repeat left bottom;
  line-height: 1.25;
}
.chronicle li small { display: block }
.chronicle li b { color: var(--young); font: 1.3rem var(--font-heading) }
.chronicle footer { display: flex; flex-wrap: wrap; gap: 0.4rem; margin-top: auto; text-align: center }
.chronicle footer button { flex: auto; padding-inline: 0.6rem }
.chronicle footer p { display: grid; place-content: center; width: 100%; min-height: 2.75rem; color: var(--mist) }

/* Dialogs */
dialog, .toast { border: 1px solid var(--edge); background: var(--slate); color: var(--foam) }
dialog h2 { font-size: 1.6rem; outline: none }
dialog p { color: inherit }
dialog::backdrop { background: rgb(3 10 22 / 0.55) }
dialog footer { display: flex; flex-wrap: wrap; justify-content: end; gap: 0.5rem; margin-top: 1rem }
.losses { padding: 0; list-style: none }
.losses li { display: grid; margin: 0.4rem 0; padding: 0.4rem 0.75rem; border-radius: 8px; background: var(--abyss) }
.losses .crab { color: var(--crab) }
.losses .last-chance { color: var(--lost) }
dialog.help { width: 38rem }
.help b { color: var(--young) }

/* In a short window, these make room for the crab's notice and for the ending's buttons. */
@media (height < 46rem) {
  .chronicle li { padding: 0.2rem 0 0.35rem }
  .with-crab .stores { display: flex; justify-content: space-between; font-size: 0.8rem }
  .with-crab .stores div { display: block; padding: 0; border: 0 }
  .with-crab .stores .larder dd { font-size: inherit }
}

/* On a small screen the scene stays in view, and the places become a list that scrolls. */
@media (width < 60rem), (height < 34rem) {
  /* The padding keeps a button that gets the focus from being left under the scene. */
  :root { --stage-height: min(72vw + 3.2rem, 50dvh); scroll-padding-top: calc(var(--stage-height) + 0.25rem) }
  .game { display: block; height: auto; min-height: 100dvh }
  .game > header { flex-wrap: wrap; justify-content: space-between; gap: 0.2rem; padding: 0.4rem 0.8rem }
  .timeline { order: 1; flex-basis: 100%; gap: 0.3rem; font-size: 0.8rem }
  .timeline p { width: 5.2rem; text-align: left }
  /* The four years that name the crab's doors get a row of their own. */
  .timeline ol:has(.crab-year) { flex-wrap: wrap }
  .timeline .crab-year { flex: 1 0 calc(25% - 3px) }
  .timeline ol:has(.crab-year) li:not(.crab-year) { flex-basis: 10% }
  main { display: flex; flex-direction: column }
  .stage { position: sticky; top: 0; z-index: 1; height: var(--stage-height) }
  .prompt { top: 0.3rem }
  aside { display: contents }
  aside > * { padding-inline: 0.8rem }
  aside > .pair { grid-template-columns: 1fr 1fr; gap: 0.4rem; margin: 0.6rem 0 0.4rem }
  .shrimp { align-content: start; padding: 0.3rem 0.5rem; font-size: 0.75rem; line-height: 1.25 }
  .shrimp > span { display: grid }
  .shrimp small { min-height: 2.5em; line-height: 1.25 }
  aside > .stores { display: flex; justify-content: space-between; margin-top: 0.3rem; font-size: 0.8rem }
  .stores div { display: block; border: 0 }
  .stores .larder dd { font-size: inherit }
  aside > div.forecast { order: 2; padding-bottom: 1.5rem }
  aside > .crab-notice { margin-top: 0.4rem }
  .chronicle { display: flex; border: 0 }
  .overlay { order: 1; container-type: normal }
  .places { position: static; width: auto; height: auto; padding: 0 0.8rem 1rem; font-size: 0.82rem }
  .places section { display: grid; grid-template-columns: repeat(auto-fill, minmax(7.2rem, 1fr)); gap: 0.35rem }
  .places h2 { display: block; grid-column: 1 / -1; margin: 0.6rem 0 0; font-size: 1.05rem }
  .places section .pinned { position: static; translate: none }
  .places section .pinned .order { width: 100%; padding: 0 }
  .places .order span { padding: 0.55rem 0; background: var(--slate) }
}

@media (height < 34rem) and (orientation: landscape) {
  :root { scroll-padding-top: 0 }
  main { padding-left: 55% }
  .game > header { margin-left: 55% }
  .stage { position: fixed; left: 0; width: 55%; height: 100dvh }
}
