@import "stet/look";

@palette { color: #5cc8f0; gray: cool }

:root {
  --radius: 10px;
  --font-heading: "Iowan Old Style", Palatino, Georgia, "Liberation Serif", serif;
  --abyss: #061726;
}

body { background: var(--abyss) }

main {
  display: grid;
  grid-template: auto minmax(220px, 1fr) auto / minmax(0, 1fr);
  height: 100dvh;
  background: var(--abyss);
  color: #eaf6fc;
}

main > header { display: flex; align-items: center; gap: 8px; padding: 8px 16px }
h1 { margin: 0 auto 0 0; font-size: 1.3rem; font-weight: 600; white-space: nowrap }

.stage { position: relative }
canvas { position: absolute; width: 100%; height: 100%; touch-action: none }
