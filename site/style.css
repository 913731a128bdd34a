@import "stet/look";

@palette { color: #17956f; gray: warm }

:root {
  --ink: #3d2c47;
  --paper: #fffdf6;
  --mint: #b9ead6;
  --pink: #fbcbd6;
  --butter: #fdedb0;
  --slate: #24514b;
  --edge: 2px solid var(--ink);
  --font-sans: ui-rounded, "Trebuchet MS", system-ui, sans-serif;
  --font-heading: Georgia, "DejaVu Serif", serif;
}

html,
body {
  background: #fff6e3;
}

/* The panel is underneath, as on an upright phone. The end of this file puts it beside. */
main {
  display: grid;
  grid-template: "title" "room" "panel" / minmax(0, max(78dvh, 240px));
  gap: 0.75rem 1.5rem;
  justify-content: center;
  padding: 0.75rem 0.4rem;
  color: var(--ink);
  background: none;
}

h1 {
  grid-area: title;
  margin: 0;
  font-size: 1.4rem;
  font-style: italic;
  text-align: center;
  letter-spacing: -0.03em;
}

.classroom {
  grid-area: room;
  align-self: start;
  position: relative;
  scroll-margin: 0.25rem;
  aspect-ratio: 1008 / 860;
  border-radius: 14px;
  box-shadow: 0 0 0 2px var(--ink), 0 6px 0 2px rgb(61 44 71 / 0.18);
  overflow: hidden;
}

.classroom canvas {
  position: absolute;
  width: 100%;
  height: 100%;
  outline: none;
  cursor: crosshair;
  touch-action: none;
  user-select: none;
  -webkit-user-select: none;
}

.classroom:has(:focus-visible) {
  outline: 3px solid #7fd0b2;
  outline-offset: 2px;
}

.panel {
  grid-area: panel;
  display: flex;
  flex-direction: column;
  gap: 0.75rem;
}

.panel :is(h2, h3, p) {
  margin: 0;
}

.enamel {
  border: var(--edge);
  border-radius: 12px;
  color: var(--ink);
  background: linear-gradient(165deg, rgb(255 255 255 / 0.55), transparent 45%) var(--enamel);
  box-shadow: inset 2px 2px 0 rgb(255 255 255 / 0.7), inset -2px -3px 0 rgb(61 44 71 / 0.1);
}

.lesson {
  --enamel: var(--mint);
  padding: 0.7rem 1rem 0.85rem;
  line-height: 1.4;
}

.lesson small,
.delivery h2 {
  font: bold 0.72rem var(--font-sans);
  letter-spacing: 0.1em;
  text-transform: uppercase;
  color: inherit;
}

.lesson h2 {
  margin-bottom: 0.25rem;
  font-size: 1.3rem;
}

button:not(.plain) {
  border: var(--edge);
  border-radius: 2rem;
  font-weight: bold;
  color: var(--ink);
  background: var(--paper);
  box-shadow: 0 2px 0 var(--ink);
}

button.primary {
  background: #ffc933;
}

button:enabled:hover {
  translate: 0 -1px;
  filter: brightness(1.05);
}

/* It comes first on a phone, so that a study's controls are in view with the board. */
.commentary {
  --enamel: var(--butter);
  order: -1;
  display: grid;
  align-content: space-between;
  gap: 0.6rem;
  min-height: 10rem;
  padding: 0.8rem 1rem;
  line-height: 1.4;
}

.commentary.missed {
  --enamel: var(--pink);
}

.commentary.studying {
  --enamel: #e3ecf7;
  gap: 0.4rem;
  padding: 0.6rem 0.75rem;
}

/* Trace can add a line to the study, and a browser would scroll to keep what's below it still. */
.panel:has(.studying) {
  overflow-anchor: none;
}

.commentary .row {
  --gap: 0.4rem;
}

.held {
  font-size: 0.85rem;
  font-style: italic;
}

.planner {
  container-type: inline-size;
  display: flex;
  flex-wrap: wrap;
  justify-content: space-between;
  align-items: center;
  gap: 0.3rem;
}

.planner button {
  flex: 1 1 2.25rem;
  max-width: 2.75rem;
  min-width: 0;
  height: 2.75rem;
  padding: 0;

  /* Quick taps step, and don't zoom. */
  touch-action: manipulation;
}

/* The forecast takes the button's place, and moves nothing else. */
.tracing-paper {
  justify-content: center;
  height: 2.5rem;
}

.tracing-paper:empty {
  display: none;
}

.tracing-paper small {
  font-weight: normal;
  color: inherit;
}

.reading {
  flex: 1 0 7.5em;
  font-weight: bold;
  font-variant-numeric: tabular-nums;
  text-align: center;
  white-space: nowrap;
}

@container (max-width: 18rem) {
  .reading {
    order: -1;
    flex-basis: 100%;
  }
}

.commentary [role="status"] {
  display: grid;
  gap: 0.3rem;
}

/*
 * data-in-waiting has the words that a study's next step may bring (commentary.words_in_waiting).
 * They lie unseen in the same cell as those that show, which makes it as tall as the taller of the
 * two, so the step buttons below don't move when one replaces the other.
 */
.commentary [role="status"] p,
[data-in-waiting]::after {
  grid-area: 2 / 1;
}

[data-in-waiting]::after {
  content: attr(data-in-waiting);
  visibility: hidden;
}

.misses {
  display: grid;
  justify-items: end;
  line-height: 1.15;
  font-size: 0.85rem;
}

.misses .stars {
  font-size: 1.1rem;
  -webkit-text-stroke: 1px var(--ink);
}

.timetable {
  display: grid;
  grid-template-columns: repeat(4, 1fr);
  gap: 0.4rem;
}

.timetable header {
  grid-column: 1 / -1;
  display: flex;
  align-items: baseline;
  justify-content: space-between;
  font-size: 0.85rem;
}

.slate {
  position: relative;
  display: grid;
  justify-items: center;
  padding: 0.55rem 0.3rem 0.1rem;
  border: 3px solid #e2b07a;
  border-radius: 9px;
  font-size: 0.8rem;
  color: white;
  background: var(--slate);
}

.slate[aria-pressed="true"] {
  border-color: #ffc933;
  box-shadow: 0 0 0 2px var(--ink);
}

.slate svg {
  width: 100%;
  fill: none;
  stroke: currentColor;
  stroke-width: 0.55;
  stroke-linecap: round;
  stroke-linejoin: round;
}

.slate .numeral {
  position: absolute;
  inset: auto auto 0.2rem 0.25rem;
  font-size: 0.65rem;
}

.stars span {
  opacity: 0.2;
}

.stars .earned {
  opacity: 1;
  color: #ffbe0f;
}

.switches {
  column-gap: 1.25rem;
  font-size: 0.85rem;
}

.help {
  --enamel: var(--butter);
  width: min(36rem, 94vw);
}

.help ol {
  display: grid;
  gap: 0.5rem;
  margin: 1rem 0;
  padding-left: 1.4rem;
}

/* The note is a leaf of squared paper that has been folded in four. */
.delivery {
  width: min(31rem, 92vw);
  padding: 1.75rem;
  border: var(--edge);
  border-radius: 4px;
  color: var(--ink);
  background:
    linear-gradient(90deg, transparent 44%, rgb(61 44 71 / 0.06) 50%, transparent 50%),
    linear-gradient(transparent 44%, rgb(61 44 71 / 0.06) 50%, transparent 50%),
    linear-gradient(90deg, #e0ebf6 1px, transparent 0) 0 0 / 22px 22px,
    linear-gradient(#e0ebf6 1px, transparent 0) 0 0 / 22px 22px var(--paper);
  rotate: -1.5deg;
}

dialog::backdrop {
  background: rgb(61 44 71 / 0.35);
  backdrop-filter: none;
}

.delivery .handwriting {
  margin: 0.3rem 0 1.5rem;
  font: italic 1.4rem / 1.35 "Segoe Print", "Bradley Hand", var(--font-heading);
  color: #2f55d4;
}

.delivery :is(.replier, .reply) {
  text-align: right;
}

.delivery .reply {
  color: #c22457;
}

.delivery .result {
  display: grid;
  justify-items: center;
}

.delivery .stars {
  font-size: 2.6rem;
  line-height: 1.1;
  -webkit-text-stroke: 1.5px var(--ink);
}

.delivery footer {
  justify-content: center;
}

@media (prefers-reduced-motion: no-preference) {
  .delivery {
    animation: unfold 0.45s ease-out;
  }
}

@keyframes unfold {
  from { scale: 0.4 0.4 }
  50% { scale: 1 0.5 }
}

/*
 * The panel goes beside the classroom if the window is wider than it's tall, and has room for the
 * narrowest panel (16rem), the space around the two (4.5rem) and a classroom of 240px. A media query
 * can't read a variable, so the first two are copied from --panel and --around, just below.
 */
@media (aspect-ratio > 1 / 1) and (width >= calc(16rem + 4.5rem + 240px)) {
  main {
    --panel: clamp(16rem, 29vw, 23rem);

    /* This is the padding on both sides, the gap, and 1rem for a scroll bar. */
    --around: 4.5rem;

    /* The classroom is as large as fits beside the panel, without scrolling. */
    --room: min(100vw - var(--panel) - var(--around), (100dvh - 2rem) * 1008 / 860);
    grid-template: "room title" auto "room panel" 1fr / var(--room) var(--panel);
    padding: 1rem;
  }

  h1 {
    font-size: 1.75rem;
    text-align: start;
  }

  .classroom {
    position: sticky;
    top: 1rem;
  }

  /* Unless it's a phone on its side, the lesson's card can come first, and a study can spread out. */
  @media (height > 34rem) {
    .commentary {
      order: 0;
    }

    .commentary.studying {
      gap: 0.6rem;
      padding: 0.8rem 1rem;
    }
  }
}
