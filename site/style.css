@import "stet/look";

@palette { color: #17956f; gray: warm }

:root {
  --ink: #3d2c47;
  --paper: #fffdf6;
  --mint: #b9ead6;
  --pink: #fbcbd6;
  --butter: #fdedb0;
  --slate: #24514b;
  --edge: 2px solid var(--ink);
  --font-sans: ui-rounded, "Trebuchet MS", system-ui, sans-serif;
  --font-heading: Georgia, "DejaVu Serif", serif;
}

html,
body {
  background: #fff6e3;
}

main {
  /* The classroom is as large as fits beside the panel, without scrolling. */
  --panel: clamp(16rem, 29vw, 23rem);
  --room: min(100vw - var(--panel) - 4.5rem, (100dvh - 2rem) * 1008 / 860);
  display: grid;
  grid-template: "room title" auto "room panel" 1fr / var(--room) var(--panel);
  gap: 0.75rem 1.5rem;
  justify-content: center;
  padding: 1rem;
  color: var(--ink);
  background: none;
}

h1 {
  grid-area: title;
  margin: 0;
  font-size: 1.75rem;
  font-style: italic;
  letter-spacing: -0.03em;
}

.classroom {
  grid-area: room;
  align-self: start;
  position: sticky;
  top: 1rem;
  aspect-ratio: 1008 / 860;
  border-radius: 14px;
  box-shadow: 0 0 0 2px var(--ink), 0 6px 0 2px rgb(61 44 71 / 0.18);
  overflow: hidden;
}

.classroom canvas {
  position: absolute;
  width: 100%;
  height: 100%;
}

@media (max-aspect-ratio: 1 / 1) {
  main {
    grid-template: "title" "room" "panel" / minmax(0, 78dvh);
    padding: 0.75rem 0.4rem;
  }

  h1 {
    font-size: 1.4rem;
    text-align: center;
  }

  .classroom {
    position: relative;
    top: 0;
  }
}
