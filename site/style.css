:root {
  --paper: #f3ead2;
  --silver: #d5e2f7;
  --gold: #ffcf4a;
  --leaf: #b4e04a;
  --night: #0b1322;
}

html, body {
  margin: 0;
  height: 100%;
  overflow: hidden;
  font: 17px/1.4 "Iowan Old Style", "Palatino Linotype", Palatino, Georgia, serif;
  color: var(--paper);
  background: var(--night);
}

canvas {
  position: fixed;
  inset: 0;
  width: 100%;
  height: 100%;
  touch-action: none;
  cursor: crosshair;
}

/* Touches between the buttons go through to the map. */
.buttons {
  position: fixed;
  top: 1.4rem;
  right: 1.4rem;
  display: flex;
  gap: 0.4rem;
  pointer-events: none;
}

button {
  pointer-events: auto;
  min-width: 4.2rem;
  padding: 0.45rem 0.9rem;
  font: inherit;
  font-size: 0.9rem;
  color: inherit;
  background: rgb(11 19 34 / 0.7);
  border: 1px solid rgb(243 234 210 / 0.45);
  cursor: pointer;
}

button.sound { min-width: 5.4rem; }
button:hover { background: var(--night); }
button[aria-pressed="true"] { color: var(--night); background: var(--paper); }

.no-gpu { position: fixed; inset: 45% 1rem auto; text-align: center; }

/* The lettering lies over the map, and lets touches through to it. It's over the buttons and the
   aim too, so that they can't hide a flag. */
.lettering {
  position: fixed;
  z-index: 1;
  inset: 0;
  overflow: hidden;
  display: grid;
  grid-template-columns: 100%;
  align-content: end;
  pointer-events: none;
  user-select: none;
  outline: 3px double rgb(243 234 210 / 0.35);
  outline-offset: -12px;
}

.town, .ring { position: absolute; white-space: nowrap; }

/* lettering/names.stet gives each name its place. */
.town {
  padding: 0 0.5em;
  font-size: clamp(0.7rem, 1.9vmin, 1.1rem);
  font-style: italic;
  letter-spacing: 0.08em;
  background: rgb(11 19 34 / 0.22);
}

.town.yours { color: var(--gold); }

/* A dark rim keeps each letter legible over snow or a flash, so little is needed behind it. */
.town, header {
  text-shadow:
    1px 1px 1px var(--night), -1px 1px 1px var(--night),
    1px -1px 1px var(--night), -1px -1px 1px var(--night),
    0 0 3px var(--night);
}

/* lettering/ring_years.stet gives each ring's year its size. */
.ring {
  text-align: center;
  color: var(--night);
  background: var(--silver);
  border-radius: 1em;
}

/* The foot of the icon's pole is --pole of the way across it, and just above its bottom. */
.flag {
  --pole: 25%;
  --cloth: var(--leaf);
  position: absolute;
  display: flex;
  translate: calc(-1 * var(--pole)) -92%;
  transform-origin: var(--pole) 92%;
  scale: var(--across, 1) var(--upward, 1);
  filter: drop-shadow(0 0 1px var(--night)) drop-shadow(0 0 1px var(--night));
}

.flag.hangs-down { --upward: -1; }
.flag.flies-left { --across: -1; }
.flag svg { width: clamp(13px, 2.7vmin, 24px); height: auto; }
.flag.for-town { --cloth: var(--gold); }
.flag path { fill: var(--cloth); }

/* Once its bolt has fallen, the solid pennant becomes a hollow square, which needs more room.
   lettering/flags.stet sets --flag-size, and turns a flag that's that near the window's edge. */
.flag.answered { --pole: 17%; }
.flag.answered svg { width: clamp(17px, 3.4vmin, var(--flag-size)); }
.flag.answered path { fill: var(--night); stroke: var(--cloth); }

/* The place that Space will strike. */
.aim {
  position: fixed;
  width: 1.4rem;
  height: 1.4rem;
  transform: translate(-50%, -50%);
  border: 2px solid var(--paper);
  border-radius: 50%;
  outline: 2px solid var(--night);
  pointer-events: none;
}

header {
  position: relative;
  margin: 0 0 1.4rem 1.4rem;
  box-sizing: border-box;
  width: 18rem;
  padding: 0.65rem 0.9rem;
  background: rgb(11 19 34 / 0.38);
  border: 1px solid rgb(243 234 210 / 0.45);
}

h1, header p { margin: 0; }
h1 { font-size: 0.7rem; font-weight: normal; letter-spacing: 0.2em; text-transform: uppercase; }
.year { font-size: 2.2rem; line-height: 1.15; color: #ffcf85; }
.news { font-size: 0.88rem; font-style: italic; }
header .coming { margin-top: 0.45rem; font-size: 0.88rem; color: var(--silver); }
header .advice { font-size: 0.88rem; color: var(--gold); }

/* On a small screen the title shrinks to a strip along the bottom, clear of the porch. */
@media (max-width: 700px), (max-height: 520px) {
  header { margin: 0; width: 100%; padding: 0.35rem 0.8rem; border-width: 1px 0 0; }
  h1 { display: none; }
  .lettering { outline: none; }
  .year { float: left; margin-right: 0.7rem; font-size: 1.9rem; }
  .news, header .coming, header .advice { margin: 0; font-size: 0.75rem; }
  .buttons { top: 0.6rem; right: 0.6rem; }
}

/* A phone on its side has no room below the porch for long news, so the strip stops short of
   the house. */
@media (max-height: 520px) and (orientation: landscape) {
  header { width: 60%; border-right-width: 1px; }
}
