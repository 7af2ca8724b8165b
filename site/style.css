@import "stet/look";

@palette { color: #3fb8c9 }

:root {
  --font-heading: "Iowan Old Style", "Palatino Linotype", Palatino, Georgia, "Liberation Serif", serif;
  --radius: 10px;
  --abyss: #061224;
  --slate: #0d2038;
  --edge: #24415f;
  --foam: #e6f4fa;
  --mist: #9db8cc;
  --food: #d6f28a;
  --flow: #7de6ff;
  --young: #ffe0b8;
  --lost: #ff93a4;
}

body { margin: 0; background: var(--abyss); color: var(--foam) }
h1, h2 { font-weight: 500; letter-spacing: 0 }

/* The frame */
.game {
  display: grid;
  grid-template: auto minmax(0, 1fr) / minmax(0, 1fr);
  height: 100dvh;
  min-height: 36rem;
  background: var(--abyss);
}
.game > header {
  display: flex;
  align-items: center;
  gap: 0.5rem 1.75rem;
  padding: 0.6rem 1rem;
  border-bottom: 1px solid var(--edge);
}
h1 { margin: 0; font-size: 1.5rem; font-style: italic; white-space: nowrap }
main { display: grid; grid-template: minmax(0, 1fr) / minmax(0, 1fr) 19.5rem }
.stage, .overlay { grid-area: 1 / 1; position: relative; container-type: size }
.stage canvas { display: block; width: 100%; height: 100% }
.pip { --shell: #ff98a1 }
.juno { --shell: #ffc266 }

/* What lies over the scene */
.prompt {
  position: absolute;
  inset: 0.7rem 1rem auto;
  text-align: center;
  text-shadow: 0 1px 8px var(--abyss);
}
.prompt h2 { margin: 0; font-size: clamp(1.15rem, 3.6cqh, 1.9rem) }
.prompt em { color: var(--shell) }
.prompt p { max-width: 46rem; margin: 0.15rem auto; font-size: clamp(0.8rem, 2.1cqh, 1.1rem); line-height: 1.35; text-wrap: balance }

/* This is the box that art/easel.stet fits the scene into. */
.places {
  --unit: min(100cqw / 1000, 100cqh / 720);
  position: absolute;
  inset: auto 0 0;
  margin: auto;
  width: calc(1000 * var(--unit));
  height: calc(720 * var(--unit));
  font-size: max(10.5px, 13 * var(--unit));
}
.places h2 { display: none }
.patches { --tint: var(--food) }
.doors { --tint: var(--flow) }
.finds { --tint: #dcc6ff }
.pinned { position: absolute; translate: -50% calc(-40 * var(--unit)) }
.pinned .order { padding: calc(59 * var(--unit)) 0 0 }
.doors .pinned { translate: calc(-18 * var(--unit)) -50% }
.doors .pinned .order { padding: 0.3em 0 0.3em calc(42 * var(--unit)) }
.doors .left { translate: calc(18 * var(--unit) - 100%) -50% }
.doors .left .order { padding: 0.3em calc(42 * var(--unit)) 0.3em 0 }

.order { display: block; background: none; font: inherit; cursor: pointer; outline: none }
.order span {
  display: grid;
  padding: 0.15em 0.55em;
  border: 1px solid color-mix(in srgb, var(--tint) 35%, transparent);
  border-radius: 0.6em;
  background: rgb(6 18 36 / 0.62);
  color: var(--foam);
  line-height: 1.18;
  text-align: center;
  white-space: nowrap;
  transition: 0.2s;
}
.order b { font-weight: 600 }
.order small { color: var(--tint); font-size: 0.88em }
.order:hover span { border-color: var(--tint); background: #16395a }
.order:focus-visible span { outline: 2px solid var(--foam) }
.order.refused { cursor: help }
.order.refused span { border-color: transparent; background: rgb(6 18 36 / 0.2); color: var(--mist) }
.order.refused small { color: var(--mist) }
.order.refused b { font-weight: 400 }
