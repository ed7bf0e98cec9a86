@import "stet/look";

@palette { color: #155fc7 }

/* The page is printed in the same two inks as the canvas, so it stays light in dark mode. */
:root {
  --paper: #f7efdd;
  --blue: #155fc7;
  --pink: #ff4f9a;
  --pale-pink: #fbc9cd;
  --pink-text: #c81466;
  --overprint: #151d70;
  --radius: 3px;
  --font-sans: "Iowan Old Style", Charter, Georgia, "Liberation Serif", serif;
  --font-heading: Superclarendon, Rockwell, "Bookman Old Style", "DejaVu Serif", serif;
  color-scheme: only light;
}

/* The body ends with the game, which may be short of the window's foot. */
html, body { background: var(--paper) }

body {
  color: var(--overprint);
  font-size: 1.0625rem;
  line-height: 1.35;
}

main {
  display: grid;
  grid-template:
    "header stage" auto
    "side stage" minmax(0, 1fr)
    / 19rem minmax(0, 1fr);
  gap: 1rem 2rem;
  box-sizing: border-box;
  height: 100dvh;
  min-height: 22rem;
  max-width: 96rem;
  max-height: 66rem;
  margin: 0 auto;
  padding: 1.5rem 2rem;
}

h1, h2, p { margin: 0 }

main > header { grid-area: header }

h1 {
  margin-bottom: 0.75rem;
  color: var(--blue);
  font: 800 2.3rem / 1.05 var(--font-heading);
  letter-spacing: -0.02em;
  text-shadow: 0.07em -0.045em var(--pink);
}

.stage {
  grid-area: stage;
  display: flex;
  flex-direction: column;
  gap: 0.6rem;
  min-height: 0;
}

canvas {
  flex: 1 1 0;
  width: 100%;
  min-height: 0;
  outline: 2px solid var(--blue);
  box-shadow: 6px -5px var(--pink);
}

.gauges {
  display: flex;
  align-items: center;
  gap: 0.1rem 0.75rem;
  color: var(--blue);
  white-space: nowrap;
}

.gauges b { font: 700 0.95rem var(--font-heading) }
.believed { min-width: 9rem; color: var(--pink-text) }
.breeze { min-width: 8rem }
.standing { min-width: 9rem }

.clock {
  display: flex;
  flex: 1;
  align-items: center;
  gap: 0.6rem;
}

.clock b { min-width: 5.2rem; text-align: right }

progress {
  flex: 1;
  width: 0;
  height: 0.7rem;
  border: 2px solid var(--blue);
  border-radius: 0;
  background: none;
  appearance: none;
}

progress::-webkit-progress-bar { height: 100%; background: none }
progress::-webkit-progress-value { height: 100%; border-radius: 0; background: var(--blue) }
progress::-moz-progress-bar { border-radius: 0; background: var(--blue) }

/* This keeps one height whatever it says, so that the picture doesn't jump while you aim. */
.captions {
  display: grid;
  flex: none;
  align-content: center;
  height: 3.5rem;
  text-align: center;
}

.caption { color: var(--blue); font: 700 1.15rem / 1.3 var(--font-heading) }
.caption small { color: inherit; font: 400 1rem var(--font-sans) }
.caption b { display: block; font: inherit }
.caption:has(b) { line-height: 1.15 }
.thought { color: var(--pink-text); font-size: 1.2rem; font-style: italic }
.findings { font-size: 1.2rem }
.findings b { margin-left: 0.6em; color: var(--blue) }

/* Nobody aims during an inquest, so a long caption may take a line from the picture. */
.captions:has(.findings) { min-height: min-content }

aside {
  grid-area: side;
  display: flex;
  flex-direction: column;
  gap: 0.9rem;
  margin: -0.3rem;
  padding: 0.3rem;
  overflow-y: auto;
}

aside > button { align-self: start; margin-top: auto }

button {
  border: 2px solid var(--blue);
  background: none;
  box-shadow: none;
  color: var(--blue);
  font: 700 0.95rem var(--font-heading);
}

button:hover:enabled { box-shadow: 3px -2px var(--pink) }
button[aria-pressed="true"] { background: var(--pale-pink); color: var(--overprint) }

.legend { display: grid; gap: 0.4rem; margin: 0; padding: 0; list-style: none }
.legend li { position: relative; margin: 0; padding-left: 1.6rem }
.legend .real { --swatch: var(--blue); color: var(--blue) }
.legend .remembered { --swatch: var(--pink); color: var(--pink-text) }

.legend li::before {
  content: "";
  position: absolute;
  top: 0.2rem;
  left: 0;
  width: 1rem;
  height: 1rem;
  border-radius: 3px;
  background: var(--swatch, var(--overprint));
}

.controls {
  display: grid;
  grid-template-columns: 1fr 1fr 1.6fr 1.3fr;
  gap: 0.6rem;
}

.controls button {
  display: grid;
  gap: 0;
  place-content: center;
  min-width: 0;
  height: 3.4rem;
  padding: 0;
  touch-action: none;
  -webkit-user-select: none;
  user-select: none;
}

.controls small { color: inherit; font: 400 0.9rem var(--font-sans) }

.controls .hold-raise[aria-pressed="false"],
.question button:first-of-type,
.choices .again { background: var(--blue); color: var(--paper) }

.controls.choices { grid-template-columns: none; grid-auto-flow: column; grid-auto-columns: 1fr }
.choices button { padding: 0 0.15rem; line-height: 1.1; white-space: normal }

h2 {
  color: var(--blue);
  font: 700 0.78rem var(--font-heading);
  letter-spacing: 0.08em;
  text-transform: uppercase;
}

.report { display: grid; gap: 0.4rem; padding: 0.75rem 0.9rem; border: 4px double var(--blue) }
.report dl { display: block; margin: 0 }
.report dl div { display: flex; justify-content: space-between; border-bottom: 1px dotted }
.report :is(dt, dd) { margin: 0; color: inherit; font: inherit }
.report dd { font-weight: 700 }
.claimed { color: var(--pink-text) }
.new-best { color: var(--blue); font-weight: 700 }
.remark { font-style: italic }

.stamp {
  justify-self: end;
  padding: 0.1rem 0.6rem;
  border: 3px solid;
  color: var(--blue);
  font: 800 1.1rem var(--font-heading);
  rotate: -5deg;
}

.rocks { display: grid; gap: 0.35rem }
.rocks div { display: grid; border: 2px solid var(--blue) }
.rocks p { color: var(--blue); font-style: italic }
.rocks small { color: inherit; font: 400 0.95rem var(--font-sans) }

.rocks button {
  justify-content: space-between;
  height: 2rem;
  min-height: 0;
  padding: 0 0.7rem;
  border: 0;
  border-radius: 0;
}

.rocks button:hover:enabled { box-shadow: inset 4px 0 var(--pink) }

/* The question takes the title's place, so that it moves nothing and covers none of the game. */
main:has(.question) > header { opacity: 0 }

.question {
  grid-area: header;
  z-index: 1;
  display: flex;
  flex-wrap: wrap;
  place-content: center;
  align-items: center;
  gap: 0.5rem;
  box-sizing: border-box;
  padding: 0 0.5rem;
  border: 2px solid var(--blue);
  background: var(--pale-pink);
}

.question b { white-space: nowrap }
.question button { flex: none; padding: 0 0.6rem }

@media (height < 47rem) and (width >= 56rem) {
  main { row-gap: 0.6rem; padding-block: 0.9rem }
  main > header, aside { font-size: 0.95rem; line-height: 1.25 }
  h1 { margin-bottom: 0.4rem; font-size: 1.9rem }
  aside { gap: 0.6rem }
  .rocks button { height: 1.65rem }
}

/* On a narrow screen the game comes first, and the rest is below it. */
@media (width < 56rem) {
  main {
    grid-template: "header" "stage" "side" / minmax(0, 1fr);
    gap: 0.4rem;
    height: auto;
    max-height: none;
    padding: 0.75rem 0.9rem 1.5rem;
  }

  main > header p { font-size: 0.9rem; line-height: 1.2 }
  h1 { margin-bottom: 0.25rem; font-size: min(5.8vw, 2rem) }
  aside { margin-top: 1rem }
  .rocks button { height: 2.75rem }
  .stage { height: max(100svh - 6.75rem, 22rem); gap: 0.45rem; scroll-margin-top: 8rem }

  .question {
    position: fixed;
    inset: 0 0 auto;
    flex-wrap: nowrap;
    gap: 0.35rem;
    height: 3.75rem;
    font-size: min(4.2vw, 1rem);
    line-height: 1.1;
  }

  .question button { height: 80%; min-height: 0; font-size: min(3.3vw, 0.85rem) }
}

@media (width < 36rem) {
  .stage { min-height: 30rem }
  .gauges { flex-wrap: wrap; justify-content: space-between; font-size: 0.95rem }
  .gauges b { font-size: 0.85rem }
  .believed, .breeze, .standing { min-width: 0 }
  .clock { flex-basis: 100% }
  .clock b { min-width: 4.4rem; text-align: left }
  .captions { height: 4rem }
  .caption, .caption small { font-size: 0.92rem }
  .thought { font-size: 1rem }
  .findings { font-size: min(3.8vw, 1rem) }
  .controls { grid-template-columns: 1fr 1.1fr 1.35fr 1.1fr; gap: 0.3rem }
  .controls button, .controls small { font-size: min(3.3vw, 0.85rem) }
}

/* On a small screen, only a line of title is above the game, and the type gives way to the picture. */
@media (width < 56rem) and (height < 29rem), (width < 36rem) and (height < 37rem) {
  main { grid-template-areas: "header" "stage" "introduction" "side"; gap: 0; padding-top: 0 }
  main > header { display: contents }
  main > header p { grid-area: introduction; margin-top: 1rem }
  h1 { margin: 0; font-size: 1.15rem; line-height: 2.25rem }
  .question { height: 2.25rem }
  .stage { height: max(100svh - 2.5rem, 20rem); gap: 0.25rem }
  .gauges { margin-bottom: 0.15rem; font-size: 0.9rem }
  .gauges, .gauges b { line-height: 1 }
  .captions { height: 2.5rem }
  .caption, .caption small { font-size: min(4vw, 0.88rem); line-height: 1.15 }
  .thought { font-size: min(4.4vw, 1rem); line-height: 1.15 }
  .findings { font-size: min(3.8vw, 1rem); line-height: 1.15 }
  .controls button { height: 2.75rem }

  @media (width < 36rem) {
    .stage { min-height: 27.5rem }
    .captions { height: 3.1rem }
  }
}

.touch { display: none }

@media (hover: none), (width < 36rem) {
  .keys { display: none }
  .touch { display: block }
}
