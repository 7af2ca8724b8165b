@import "stet/look";

@palette { color: #3fb8c9 }

:root {
  --font-heading: "Iowan Old Style", "Palatino Linotype", Palatino, Georgia, "Liberation Serif", serif;
  --radius: 10px;
  --abyss: #061224;
  --slate: #0d2038;
  --edge: #24415f;
  --foam: #e6f4fa;
  --mist: #9db8cc;
  --food: #d6f28a;
  --flow: #7de6ff;
  --young: #ffe0b8;
  --lost: #ff93a4;
}

body { margin: 0; background: var(--abyss); color: var(--foam) }
h1, h2 { font-weight: 500; letter-spacing: 0 }

/* The frame */
.game {
  display: grid;
  grid-template: auto minmax(0, 1fr) / minmax(0, 1fr) 19.5rem;
  height: 100dvh;
  min-height: 36rem;
  background: var(--abyss);
}
.game > header {
  grid-column: 1 / -1;
  display: flex;
  align-items: center;
  gap: 0.5rem 1.75rem;
  padding: 0.6rem 1rem;
  border-bottom: 1px solid var(--edge);
}
h1 { margin: 0; font-size: 1.5rem; font-style: italic; white-space: nowrap }
.stage { position: relative; container-type: size }
.stage canvas { display: block; width: 100%; height: 100% }
