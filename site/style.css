@import "stet/look";

@palette { color: #ffb858; gray: cool }

:root {
  --night: #080a0f;
  --font-heading: "Iowan Old Style", "Palatino Linotype", Palatino, Georgia, "Liberation Serif", serif;
  color-scheme: dark;
}

body { background: var(--night) }

main {
  display: grid;
  grid-template: minmax(0, 1fr) / minmax(0, 1fr);
  height: 100dvh;
  background: var(--night);
}

/* The canvas is as large as fits, and keeps the cave's proportions. */
.stage {
  container-type: size;
  display: grid;
  place-items: center;
  cursor: grab;
  touch-action: none;
  user-select: none;
}

.stage.pulling { cursor: grabbing }

canvas {
  width: min(100cqw, 160cqh);
  aspect-ratio: 16 / 10;
}
