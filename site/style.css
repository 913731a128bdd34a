@import "stet/look";

@palette { color: #17956f; gray: warm }

:root {
  --ink: #3d2c47;
  --paper: #fffdf6;
  --mint: #b9ead6;
  --pink: #fbcbd6;
  --butter: #fdedb0;
  --slate: #24514b;
  --edge: 2px solid var(--ink);
  --font-sans: ui-rounded, "Trebuchet MS", system-ui, sans-serif;
  --font-heading: Georgia, "DejaVu Serif", serif;
}

html,
body {
  background: #fff6e3;
}

main {
  /* The classroom is as large as fits beside the panel, without scrolling. */
  --panel: clamp(16rem, 29vw, 23rem);
  --room: min(100vw - var(--panel) - 4.5rem, (100dvh - 2rem) * 1008 / 860);
  display: grid;
  grid-template: "room title" auto "room panel" 1fr / var(--room) var(--panel);
  gap: 0.75rem 1.5rem;
  justify-content: center;
  padding: 1rem;
  color: var(--ink);
  background: none;
}

h1 {
  grid-area: title;
  margin: 0;
  font-size: 1.75rem;
  font-style: italic;
  letter-spacing: -0.03em;
}

.classroom {
  grid-area: room;
  align-self: start;
  position: sticky;
  top: 1rem;
  aspect-ratio: 1008 / 860;
  border-radius: 14px;
  box-shadow: 0 0 0 2px var(--ink), 0 6px 0 2px rgb(61 44 71 / 0.18);
  overflow: hidden;
}

.classroom canvas {
  position: absolute;
  width: 100%;
  height: 100%;
  outline: none;
  cursor: crosshair;
  touch-action: none;
  user-select: none;
  -webkit-user-select: none;
}

.classroom:has(:focus-visible) {
  outline: 3px solid #7fd0b2;
  outline-offset: 2px;
}

.panel {
  grid-area: panel;
  display: flex;
  flex-direction: column;
  gap: 0.75rem;
}

.panel :is(h2, h3, p) {
  margin: 0;
}

.enamel {
  border: var(--edge);
  border-radius: 12px;
  color: var(--ink);
  background: linear-gradient(165deg, rgb(255 255 255 / 0.55), transparent 45%) var(--enamel);
  box-shadow: inset 2px 2px 0 rgb(255 255 255 / 0.7), inset -2px -3px 0 rgb(61 44 71 / 0.1);
}

.commentary {
  --enamel: var(--butter);
  display: grid;
  align-content: space-between;
  gap: 0.6rem;
  min-height: 11.5rem;
  padding: 0.8rem 1rem;
  line-height: 1.4;
}

.commentary.missed {
  --enamel: var(--pink);
}

.commentary [role="status"] {
  display: grid;
  gap: 0.3rem;
}

.misses {
  font-size: 0.85rem;
}

@media (max-aspect-ratio: 1 / 1) {
  main {
    grid-template: "title" "room" "panel" / minmax(0, 78dvh);
    padding: 0.75rem 0.4rem;
  }

  h1 {
    font-size: 1.4rem;
    text-align: center;
  }

  .classroom {
    position: relative;
    top: 0;
  }
}
